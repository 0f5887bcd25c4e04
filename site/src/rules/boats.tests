// Slow models of the families, which take nothing from the game but its width and who's displaced.
import ./game { Game, Lake }
import ./kept { Kept }
import ./players { Turn, tiring_turns }

type Place = housed | waited(mats: Int) | lost

// After a mat, those who no longer fit take to the boats, the longest waiting come ashore, those
// who have waited 3 mats are lost, and then a new family may come. `places` has every family, in
// the order that they came.
fn model_turn(edit places: List<Place>, displaced: [Int], width: Int, mats_laid: Int) {
  is_due = mats_laid % 10 == 5 and places.count(it => it != :lost) < 8
  for edit place in places {
    if place is :waited(mats) { place = :waited(mats + 1) }
  }

  expect displaced.size == max(places.count(it => it == :housed) - width / 3, 0)
  for family in displaced { places[family] = :waited(0) }

  for mats in reverse 0..=3 {
    for family in 0..places.size {
      if places[family] == :waited(mats) and has_room(places, width) { places[family] = :housed }
    }
  }

  for edit place in places {
    if place == :waited(3) or width == 0 { place = :lost }
  }

  if is_due and places.count(it => it == :lost) < 3 {
    places.push(if has_room(places, width) { Place.housed } else { Place.waited(0) })
  }
}

fn has_room(places: [Place], width: Int) -> Bool {
  3 * places.count(it => it == :housed) + 3 <= width
}

fn places_in(game: Game) -> List<Place> {
  var places = List.filled(game.families_seen, Place.lost)
  for house in game.houses { places[house.family] = :housed }
  for boat in game.boats { places[boat.family] = :waited(3 - boat.mats_left(game.turn)) }

  places
}

test "in any game, each family is where the model has it" (lake: Lake, steady_turns: u8) {
  set_time_limit(120s)
  var places = List.filled(3, Place.housed)
  for Turn { outcome, after, .. } in tiring_turns(lake, steady_turns) {
    displaced = outcome.displaced.map(house => house.family)
    model_turn(edit places, displaced, after.island.ground.width(), after.turn)
    expect places_in(after) == places
    expect after.families_lost == places.count(it => it == :lost)
  }
}

test "any game that was still going before families could wait still opens" (
  lake: Lake,
  steady_turns: u8,
) {
  set_time_limit(120s)
  var places = List<Int>(), houses = 3, lost = 0
  for turn in tiring_turns(lake, steady_turns) {
    game = turn.after

    // Then, whoever had no room was lost at once.
    asking = houses + (if game.turn % 10 == 5 and houses < 8 { 1 } else { 0 })
    houses = min(asking, game.island.ground.width() / 3)
    lost += asking - houses
    if lost >= 3 { break }
    expect game.families_lost <= lost
    places.push(turn.place())
  }

  record_set = if places.size >= 5 { some(Int(places.size / 5)) } else { none }
  expect Kept { id: 1, lake, pace: :lively, places, record_set }.round()?.game.turn == places.size
}
