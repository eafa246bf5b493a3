import ./fixtures { flat }

test "a spike may touch a curve, but one sample outside is too many" {
  expect flat(-10, 10, sample_count: 3).fits([-10, 0, 10])
  expect not flat(-10, 10, sample_count: 3).fits([0, 0, 11])
  expect not flat(-10, 10, sample_count: 3).fits([-11, 0, 0])
}

test "a handle bends its curve smoothly, as far as the next handles" {
  moved = flat(0, 100, sample_count: 11).moved(Handle { side: :upper, sample: 5, reach: 4 }, 1000)
  expect moved.curve(:upper) == [100, 100, 256, 600, 944, 1100, 944, 600, 256, 100, 100]
  expect moved.curve(:lower).all(level => level == 0)
}

test "the end of a curve follows the outermost handle" {
  moved = flat(0, 100, sample_count: 5).moved(Handle { side: :lower, sample: 1, reach: 2 }, -40)
  expect moved.curve(:lower) == [-40, -40, -20, 0, 0]
}

test "a curve stops at the other one" {
  moved = flat(0, 100).moved(Handle { side: :upper, sample: 0, reach: 1 }, -500)
  expect moved.curve(:upper) == [0, 100]
}

test "a mistyped voltage is put right by typing the old one again" {
  (envelope, handle) =
    (flat(0, 100, sample_count: 11), Handle { side: :upper, sample: 5, reach: 4 })
  expect envelope.placed(handle, -5000).placed(handle, 100).curve(:upper) == envelope.curve(:upper)
}
