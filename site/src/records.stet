// The most seasons that the player has lasted at each pace, which the browser keeps.
import json { Json }
import storage
import ./rules/slide { Pace }

data Records { gentle: Size = 0, lively: Size = 0 }
Records is Json

live records = storage.slot("fresh-reeds-records", Records {})

pub fn best(pace: Pace) -> Int {
  match pace {
    :gentle => @records.value.gentle
    :lively => @records.value.lively
  }
}

// Returns whether this beat the record.
pub fn note(pace: Pace, seasons: Size) -> Bool {
  if seasons <= best(pace) { return false }

  // Another tab may have just saved a better one.
  @records.change(it => match pace {
    :gentle => raise(edit it.gentle, seasons)
    :lively => raise(edit it.lively, seasons)
  })
}

fn raise(edit record: Size, seasons: Size) -> Bool {
  is_better = seasons > record
  if is_better { record = seasons }
  is_better
}
