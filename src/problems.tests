test "each problem says what's wrong, and where" {
  expect "{Problem.negative_length(-1)}" == "the length can't be negative, but is -1"
  expect "{Problem.repeated_name("Bo")}" == "two annotators are named Bo"
  expect "{Problem.bad_region("Bo", 2)}" == "Bo's reviewed region 2 is backward or out of bounds"
  expect "{Problem.bad_span("Bo", 2)}" == "Bo's span 2 is empty, backward or out of bounds"
  expect "{Problem.unreviewed_span("Bo", 2)}" == "Bo's span 2 isn't inside what Bo reviewed"
  expect "{Problem.bad_label_pair(1)}"
    == "label pair 1 repeats a label, or contradicts an earlier pair"
  expect "{Problem.bad_random_number(9, 9)}" == "a random number below 9 can't be 9"
}
