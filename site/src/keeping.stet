// The one game that the browser keeps, which every tab shares. It isn't in a storage.slot, since a
// save that fails has to leave nothing to go on from, and no notice over the advice.
import json
import page
import storage
import ./rules/kept { Kept }

const key = "fresh-reeds-game"

// This area outlasts a browser that's killed, which may lose its last minute of other saves.
const area = page.StorageArea.unsent

var text = Storage.get(area, key)
live other_tabs = storage.watch(key, on.outside_change: read_again())

pub var has_failed = false

pub live offer = playable(@text)

fn playable(saved: Text?) -> Kept? {
  game = try json.try_decode<Kept>(try saved)
  if game.round() is none { none } else { game }
}

fn read_again() { @text = Storage.get(area, key) }

// A tab that was asleep may not have heard of another's saves.
pub fn newest() -> Kept? {
  read_again()
  @offer
}

pub fn save(game: Kept) {
  @has_failed = not Storage.set(area, key, json.encode(game))

  // Going on from an older save would take back a mat.
  if @has_failed { clear() } else { read_again() }
}

// This works even when the browser's storage is full.
pub fn clear() {
  _ = Storage.set(area, key, none)
  read_again()
}
