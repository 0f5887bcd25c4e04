test "four seasons of five turns make a year" {
  seasons = [0, 4, 5, 10, 15, 19, 20].map(turn => season_of(turn))
  expect seasons == [:harvest, :harvest, :dry, :winds, :rains, :rains, :harvest]
  expect (years_passed(19), years_passed(20)) == (0, 1)
  expect [0, 1, 4, 5, 6, 20].filter(turn => is_first_of_season(turn)) == [0, 5, 20]
  expect (turns_left(0), turns_left(4), turns_left(5)) == (5, 1, 5)
}

test "each year is harsher than the last, up to a limit" {
  expect [15, 35, 255, 1000015].map(turn => wear_before(turn)) == [13, 14, 25, 25]
  expect speed_in(0) == 7.0 and speed_in(20).is_near(7.84, 0.001)
}
