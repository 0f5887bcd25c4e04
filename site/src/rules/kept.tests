fn opened(text: Str) -> Round? { (try json.try_decode<Kept>(text)).round() }

// People's browsers hold text like this, so a new version has to go on reading it.
const first_season = `{"id":7,"lake":1,"pace":"gentle","places":[14,6,10,10,6],"record_set":1}`

test "a kept game opens with its island, its houses and its mends" {
  replayed = opened(first_season) else panic("a real game was refused")
  game = replayed.game
  expect (replayed.pace, game.turn, game.houses.size, game.mends) == (:gentle, 5, 4, 2)
  expect (game.island.ground.left, game.island.ground.right) == (6, 22)
  expect json.encode(Kept.of(replayed, 7, 1)) == first_season
}

test "what can't be a game in progress doesn't open" {
  (part, damage) = each(
    ("}", ""),
    (`"lake":1`, `"lake":0`),
    (`"lake":1`, `"lake":10000`),
    ("gentle", "fast"),
    ("[14,", "[18,"),
    ("[14,", "[-1,"),
    ("[14,", "[14.5,"),
    ("[14,6,10,10,6]", "[0,0,0,0,0,0,0,0]"),
    (`[14,6,10,10,6],"record_set":1`, "[]"),
    (`"record_set":1`, `"record_set":2`),
    (`"record_set":1`, `"record_set":0`),
  )
  expect opened(first_season.replace(part, damage)) is none
}
