fn complex(re: F64, im: F64) -> Complex { Complex { re, im } }

expect complex(1.0, 2.0) * complex(3.0, -4.0) == complex(11.0, 2.0)
expect complex(11.0, 2.0) / complex(3.0, -4.0) == complex(1.0, 2.0)
expect complex(3.0, -4.0).abs() == 5.0
expect complex(-4.0, 0.0).sqrt() == complex(0.0, 2.0)
expect Complex.polar(2.0, 0.0) == complex(2.0, 0.0)
expect "{complex(1.5, -2.0)}, {complex(0.0, 1.0)}, {one}" == "1.5 - 2i, 0 + 1i, 1"

test "division undoes multiplication at any scale" (parts: [i8; 4]) {
  a = complex(F64(parts[0]), F64(parts[1]))
  b = complex(F64(parts[2]), F64(parts[3])) * each(1e-300, 1.0, 1e300)
  if b != zero { expect (a * b / b).distance_to(a) <= 1e-15 * a.abs() }
}

test "a square root squares to its argument" (re: i8, im: i8) {
  z = complex(F64(re), F64(im))
  root = z.sqrt()
  expect root.re >= 0.0 and (root * root).distance_to(z) <= 1e-15 * z.abs()
}
