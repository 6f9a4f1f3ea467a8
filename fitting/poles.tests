import ./helpers { measured, shape_with, system_poles, system_with, true_poles }

test "finding just the places of poles gives those that come with residues" {
  form = each(shape_with(true_poles, measured(0.0, 0)), system_with(system_poles))
  expect places_of_poles(form) == poles_of(form).map(pole => pole.location)
}

test "the search sees a system's poles just as the caller will" {
  form = system_with(system_poles)
  expect poles_of(form, :rough) == poles_of(form, :precise)
}
