import ./pipe { Pipe }
import ./samples { hung, piece_at, uneven_pipe }
import ./units { Weight }

test "a line is close from 80% of its limit, and over from one gram past it" {
  expect of_load(79_999, 100) == :safe and of_load(80_000, 100) == :close
  expect of_load(100_000, 100) == :close and of_load(100_001, 100) == :over
}

test "a line that's out of service can carry nothing" {
  expect of_load(0, 0) == :safe and of_load(1, 0) == :over
}

test "one line decides for the whole plan, however much room the others have" {
  (light, close, over) = (hung([piece_at(0, 60)]), hung([piece_at(2, 40)]), hung([piece_at(2, 60)]))
  expect of_plan([]) == :safe and of_plan([light]) == :safe
  expect of_plan([light, close]) == :close
  expect of_plan([close, over, light]) == :over
}

test "a pipe's own limit is judged as a line's is, and doesn't excuse its lines" {
  hang = Hang { ..hung([]), pipe: Pipe { ..uneven_pipe(), limit: 100 } }
  weights: List<Weight> = [69.999, 70, 90, 90.001]
  expect weights.map(it => of_plan([Hang { ..hang, pieces: [piece_at(-4, 10), piece_at(0, it)] }]))
    == [:safe, :close, :close, :over]
  expect of_plan([Hang { ..hang, pieces: [piece_at(2, 60)] }]) == :over
}
