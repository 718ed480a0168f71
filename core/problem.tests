test "a message names what was refused" {
  expect "{Problem.not_a_number("fast")}" == "\"fast\" isn't a decimal number"
  expect "{Problem.too_large("1e30")}" == "1e30 is too large for 192-bit fixed point"
  expect "{Problem.bad_bin_count(0)}" == "a profile has from 1 to 16777216 bins, and not 0"
  expect "{DoubtProblem.bad_limit("0.6")}"
    == "a limit has to be above 0 and at most 0.5 turns, and not 0.6"
}
