test "a ratio of many large or small factors doesn't overflow" {
  points = List.filled(100, Complex { re: each(1e-12, 1e12) })
  expect ratio_at(zero, points + points.map(z => one / z), [-one]).distance_to(one) < 1e-13
}
