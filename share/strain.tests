import ./loads { hung, piece_at }

test "a line is close from 80% of its limit, and over from one gram past it" {
  expect of_line(79_999, 100) == :safe and of_line(80_000, 100) == :close
  expect of_line(100_000, 100) == :close and of_line(100_001, 100) == :over
}

test "a line that's out of service can carry nothing" {
  expect of_line(0, 0) == :safe and of_line(1, 0) == :over
}

test "one line decides for the whole plan, however much room the others have" {
  (light, close, over) = (hung([piece_at(0, 60)]), hung([piece_at(2, 40)]), hung([piece_at(2, 60)]))
  expect of_plan([]) == :safe and of_plan([light]) == :safe
  expect of_plan([light, close]) == :close
  expect of_plan([close, over, light]) == :over
}
