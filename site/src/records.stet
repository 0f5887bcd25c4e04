// The most seasons that the player has lasted at each pace, which the browser keeps.
import json { Json }
import storage
import ./rules/slide { Pace }

data Records { gentle: Size = 0, lively: Size = 0 }
Records is Json

live records = storage.slot("fresh-reeds-records", Records {})

pub fn best(pace: Pace) -> Int {
  match pace {
    :gentle => @records.value.gentle
    :lively => @records.value.lively
  }
}

pub fn note(pace: Pace, seasons: Size) {
  if seasons <= best(pace) { return }

  // Another tab may have just saved a better one.
  @records.change(it => match pace {
    :gentle => it.gentle = max(it.gentle, seasons)
    :lively => it.lively = max(it.lively, seasons)
  })
}
