# Reviews

## 2027-01-09, of bb6719f

I found one bug, which is in the picture, and none in the rules of play. Every game here is on lake
1, at the lively pace. To lay at 14 is to leave 14 columns of the lake to the mat's left.

### What I tried

All of it was on the built site, in Chromium.

- I continued about 2,900 saved positions on five lakes, laid a mat in each, and compared the page
  with a separate model of README.md's rules. About 2,100 were a family's last mat. The columns, the
  need, the families lost, the advice for a last mat, the families' news and the save all agreed.
- Saves with huge, fractional or 100,000 places, odd addresses, and storage that's full or blocked.
- Killing the browser a second after a mat, a loss and giving up. The kept game was right each time,
  a moment after the page opened.
- Escape many times over, keys with nothing focused, the Back button, and the end of a 253-mat game.
- The news, advice and figures of 110 turns, in each of the 17 windows. None covered another, or the
  game.

### Bug

**On an upright phone, "at risk" is printed over itself when the stake is about to be bare.**

- Input: in a window of 390 by 664, or 320 by 454, lay at 0, 14, 0, 15, 0, 4, 0, 0, 19 and 19. That
  leaves an island of 4 columns, all at risk.
- Right answer: words under the ruler that can be read. README.md says that no words cover each
  other in 17 sizes of window, and these are two of them.
- What it did: it drew "at risk" twice, with the start of one on top of the end of the other, so the
  middle is a blot. At 1000 by 600 the two are apart. The advice still warns of the stake.

### For the owner to decide

1. **Following "Cover the red seam, and widen by…" can lose a game that another place would keep.**
   This is README.md's open question. Lay at 17, 2, 9, 7, 0, 10, 14, 17, 0, 8, 7, 0, 16, 9, 10, 10,
   9, 10, 3, 6, 4, 0, 1, 9, 3, 7, 21, 10, 0, 21, 3, 2, 19, 5, 7, 20 and 18. The advice is "Cover the
   2 red seams, and widen by 2 columns with this mat to house 1 family." Only 0 covers them, and it
   gives "Mended!", "1 family rows away for good." and the ending. At 11 or 12, the family comes
   ashore and the game goes on. In my model's games, no place did both in 64 of 244 turns with such
   advice. In 16 of those, covering ended a game that another place would have kept going.
2. **Back can take back mats, in a single tab.** Lay at 15, go to `?lake=42`, Continue, and lay 3
   more. Back shows the game paused after its first mat. Resume and lay one, and the save of 4 mats
   is replaced by one of 2, with no warning. README.md allows this for two tabs, but doesn't say that
   Back counts as another.
3. **A crash can lose a record.** Lay at 0, 19, 0, 19, 0, 19, 0 and 21. The ending says "That's a
   new record!" I killed the browser 10 seconds later, and the title then had no best. After an
   ordinary close it did. README.md promises only that the game outlasts a crash.
4. **The first mat of a new game replaces the kept one, with no warning.** So someone who tries a
   friend's link loses their own island, however old it is. README.md gives this as the rule.
5. **In a small, square window the news hides the sliding mat.** At 400 by 400, lay at 7, 18, 8, 8,
   18, 15, 18 and 19. The third line of news lies across the mat's path. README.md names this gap.

## 2027-01-09, of d506566

This second review looked where the first didn't. I found one bug, which is in the advice, and none
in the rules of play. The first review's bug is still there. The games below are on lake 1, at the
lively pace.

### What I tried

All of it was on the built site, in Chromium.

- 45 whole games from Start to the ending, on three lakes and at both paces. That's about 7,000
  turns, and the longest game had 332. The figures, the boats' numbers, the description for screen
  readers, the advice's numbers before a last mat, the endings and the records all agreed with a
  separate model. No frame stopped on an error.
- Doing just what the advice says, against every other place for the mat. I searched with the model,
  and then opened its examples on the page.
- Touch: two fingers, a long press, scrolling the help, and tapping outside a dialog. Keys after each
  button and dialog, and muting from another tab.
- Reloading or leaving in the same instant as a mat, a loss or giving up, and storage that fills up
  in mid-game. No mat was taken back, and no lost game returned.
- 101 kinds of crowded news in 26 windows, 18 of which aren't among the tests' 17. None covered the
  sliding mat. The ending in 19 windows, forced colors, and windows as small as 1 by 1.

### Bug

**"Cover the 3 red seams, or as many as you can." can point to a place that loses half the island.**

- Input: lay at 9, 3, 0, 18, 1, 8, 16, 3, 0, 11, 5, 15, 20, 2, 14, 5, 3 and 12. The island has 25
  columns, nobody is waiting, and the seams after columns 1, 2 and 12 are red. The mat is 6 wide, so
  the most that it can cover is two of them, and only at 0. Lay it there.
- Right answer: advice that doesn't steer the player to 0. Covering just the one seam, at 7, keeps 23
  columns and every house. SPEC.md's aim is to keep the island in one piece with room for the houses,
  and a seam is no use covered if the section that it's in drifts away. SPEC.md and README.md don't
  give this sentence, so I count it as advice that any owner would call wrong.
- What it did: it gave that advice, and showed two green ticks at 0. Then came "A section drifts
  away." and "No room: 1 family takes to the boats." The new mat went too, and 13 columns were left.
- How often: my model's games had 13,808 turns with this advice and more seams than the mat could
  cover. In 2,071, every place that covered the most kept less ground than some other place. In 77,
  that made the ending certain within 3 more mats, where the other place could last at least 6.

### For the owner to decide

1. **Before a last mat, the advice still asks for what no place can give.** The ticket only changed
   the last mat, but these also leave a player who aims perfectly thinking that they missed.
   - Lay at 1, 8, 9, 15, 6, 17, 11, 3, 19, 1, 4, 5, 4, 18, 12 and 0. It says "Cover the 2 red seams,
     and widen by 2 columns within 3 mats to house 1 family." Covering both takes 8 columns, and the
     mat has 6.
   - Lay at 8, 5, 1, 7, 14, 12, 15, 21, 10, 17, 20, 17, 1, 16, 5, 11, 7, 9, 17, 0, 14, 18, 6, 2, 18,
     11, 16, 19, 5, 21, 4, 13, 18, 7, 2, 11, 16, 0, 16, 12, 8, 0, 13 and 2. It says "A family arrives
     after this mat. Widen the island by 3 columns." Each side has only 2 columns of water.
2. **A late tap can skip the ending for good, though a late Space can't.** On a touch screen of 844
   by 340, tap 185 pixels from the left and 215 from the top, every 0.7 seconds, until the game is
   lost. "Play again" appears under the finger, and the next tap starts a new game. The score, the
   tapestry and the friend's link were there for 0.7 seconds, and can't be brought back.
3. **When storage is full, a notice hides the advice in mid-game.** Fill the site's storage, and with
   no record yet, lay at 14, 6, 10, 10 and 6. "Your changes couldn't be saved on this device." covers
   all of the advice at 390 by 664, and stays until it's dismissed. The mat keeps sliding meanwhile.
4. **A late Space can turn the sound back on.** Click Mute during a game, and play on with Space. As
   the ending appears, Mute still has the focus, so one more Space unmutes the game.
