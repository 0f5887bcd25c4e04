# Reviews

## 2027-01-09, of bb6719f

I found one bug, which is in the picture, and none in the rules of play. Every game here is on lake
1, at the lively pace. To lay at 14 is to leave 14 columns of the lake to the mat's left.

### What I tried

All of it was on the built site, in Chromium.

- I continued about 2,900 saved positions on five lakes, laid a mat in each, and compared the page
  with a separate model of README.md's rules. About 2,100 were a family's last mat. The columns, the
  need, the families lost, the advice for a last mat, the families' news and the save all agreed.
- Saves with huge, fractional or 100,000 places, odd addresses, and storage that's full or blocked.
- Killing the browser a second after a mat, a loss and giving up. The kept game was right each time,
  a moment after the page opened.
- Escape many times over, keys with nothing focused, the Back button, and the end of a 253-mat game.
- The news, advice and figures of 110 turns, in each of the 17 windows. None covered another, or the
  game.

### Bug

**On an upright phone, "at risk" is printed over itself when the stake is about to be bare.**

- Input: in a window of 390 by 664, or 320 by 454, lay at 0, 14, 0, 15, 0, 4, 0, 0, 19 and 19. That
  leaves an island of 4 columns, all at risk.
- Right answer: words under the ruler that can be read. README.md says that no words cover each
  other in 17 sizes of window, and these are two of them.
- What it did: it drew "at risk" twice, with the start of one on top of the end of the other, so the
  middle is a blot. At 1000 by 600 the two are apart. The advice still warns of the stake.

### For the owner to decide

1. **Following "Cover the red seam, and widen by…" can lose a game that another place would keep.**
   This is README.md's open question. Lay at 17, 2, 9, 7, 0, 10, 14, 17, 0, 8, 7, 0, 16, 9, 10, 10,
   9, 10, 3, 6, 4, 0, 1, 9, 3, 7, 21, 10, 0, 21, 3, 2, 19, 5, 7, 20 and 18. The advice is "Cover the
   2 red seams, and widen by 2 columns with this mat to house 1 family." Only 0 covers them, and it
   gives "Mended!", "1 family rows away for good." and the ending. At 11 or 12, the family comes
   ashore and the game goes on. In my model's games, no place did both in 64 of 244 turns with such
   advice. In 16 of those, covering ended a game that another place would have kept going.
2. **Back can take back mats, in a single tab.** Lay at 15, go to `?lake=42`, Continue, and lay 3
   more. Back shows the game paused after its first mat. Resume and lay one, and the save of 4 mats
   is replaced by one of 2, with no warning. README.md allows this for two tabs, but doesn't say that
   Back counts as another.
3. **A crash can lose a record.** Lay at 0, 19, 0, 19, 0, 19, 0 and 21. The ending says "That's a
   new record!" I killed the browser 10 seconds later, and the title then had no best. After an
   ordinary close it did. README.md promises only that the game outlasts a crash.
4. **The first mat of a new game replaces the kept one, with no warning.** So someone who tries a
   friend's link loses their own island, however old it is. README.md gives this as the rule.
5. **In a small, square window the news hides the sliding mat.** At 400 by 400, lay at 7, 18, 8, 8,
   18, 15, 18 and 19. The third line of news lies across the mat's path. README.md names this gap.
