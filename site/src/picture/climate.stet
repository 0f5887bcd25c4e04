// How each season looks. One fades into the next, and a game ends at dusk.
import ../rules/game { Game }
import ../rules/round { Round }
import ./color { Color, hex }
import ./curves { ease, mix }

// `sun`, `cloud`, `wind` and `rain` are each from 0 to 1.
pub data Climate {
  zenith: Color,
  sky: Color,
  horizon: Color,
  hills: Color,
  water: Color,
  sun: F64 = 0.0,
  cloud: F64 = 0.0,
  wind: F64 = 0.0,
  rain: F64 = 0.0,
}

const harvest = Climate {
  zenith: hex(0x2a76c9),
  sky: hex(0x7dbbe8),
  horizon: hex(0xd9eff2),
  hills: hex(0x6f9a78),
  water: hex(0x2389ad),
  sun: 0.9,
  cloud: 0.6,
}

const dry = Climate {
  zenith: hex(0x1c4fa8),
  sky: hex(0x7fb4e6),
  horizon: hex(0xffdfae),
  hills: hex(0xb48d5e),
  water: hex(0x1f76ad),
  sun: 1.0,
}

const winds = Climate {
  zenith: hex(0x4a63a8),
  sky: hex(0xa9a4d4),
  horizon: hex(0xf6cdbb),
  hills: hex(0x96807c),
  water: hex(0x2f7f98),
  sun: 0.5,
  cloud: 0.7,
  wind: 1.0,
}

const rains = Climate {
  zenith: hex(0x303e54),
  sky: hex(0x66788a),
  horizon: hex(0xa3b4b8),
  hills: hex(0x4d7561),
  water: hex(0x2f6874),
  cloud: 1.0,
  wind: 0.3,
  rain: 1.0,
}

const dusk = Climate {
  zenith: hex(0x22224f),
  sky: hex(0x8a4f86),
  horizon: hex(0xf2936a),
  hills: hex(0x594569),
  water: hex(0x3d4a7a),
  cloud: 0.35,
}

pub fn climate_of(round: Round) -> Climate {
  now = settled_climate(round.game)
  played = round.last else return now
  settled_climate(played.before).toward(now, ease(round.since_press, 0.2, 1.0))
}

fn settled_climate(game: Game) -> Climate {
  if game.is_over() { return dusk }
  match game.season() {
    :harvest => harvest
    :dry => dry
    :winds => winds
    :rains => rains
  }
}

fn Climate.toward(self, other: Climate, share: F64) -> Climate {
  Climate {
    zenith: @zenith.toward(other.zenith, share),
    sky: @sky.toward(other.sky, share),
    horizon: @horizon.toward(other.horizon, share),
    hills: @hills.toward(other.hills, share),
    water: @water.toward(other.water, share),
    sun: mix(@sun, other.sun, share),
    cloud: mix(@cloud, other.cloud, share),
    wind: mix(@wind, other.wind, share),
    rain: mix(@rain, other.rain, share),
  }
}
