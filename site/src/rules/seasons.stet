// The calendar. A turn's number, counted from 0, decides its weather, so nothing here is random.
import ./island { Wear }

pub const turns_per_season = 5

// The first year's wear, the narrowest mat that's cut, and how many columns it slides in a second.
pub table Season | title: Str   | wear: Int | narrowest: Int | speed: F64 | brings_family: Bool {
  harvest        | "Harvest"    | 10        | 6              | 7.0        | true
  dry            | "Dry season" | 8         | 4              | 7.0        | false
  winds          | "Winds"      | 10        | 5              | 8.5        | true
  rains          | "Rains"      | 13        | 5              | 7.0        | false
}

pub const seasons_per_year = 4

// After this many years, the lake gets no harsher.
const harshest_year = 12

pub fn seasons_passed(turn: Size) -> Size { turn / turns_per_season }

pub fn years_passed(turn: Size) -> Size { seasons_passed(turn) / seasons_per_year }

pub fn season_of(turn: Size) -> Season { Season.all[seasons_passed(turn) % seasons_per_year] }

// How many mats are still to be laid in this season, counting this turn's.
pub fn turns_left(turn: Size) -> Int { turns_per_season - turn % turns_per_season }

pub fn is_first_of_season(turn: Size) -> Bool { turn % turns_per_season == 0 }

// How much older the mats get just before this turn.
pub fn wear_before(turn: Size) -> Wear { season_of(turn).wear + harshness(turn) }

pub fn speed_in(turn: Size) -> F64 { season_of(turn).speed * (1.0 + 0.12 * F64(harshness(turn))) }

fn harshness(turn: Size) -> Int { min(years_passed(turn), harshest_year) }
