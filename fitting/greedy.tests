import ./helpers { swept, system_poles }
import ./search { best_of }

test "a system's steps go through every degree" {
  samples = swept(system_poles)[1..]
  steps = searched(samples, 1e-12, 100, :real).steps
  expect steps.map(step => step.form.degree()) == [0, 1, 2, 3, 4, 5]
}

test "the search for a noisy system's fit ends soon after it has the poles" {
  samples = swept(system_poles, 1e-4, each(0..10))
  search = searched(samples, 7e-4, 30, :real)
  expect best_of(search.steps).error <= search.goal.allowed and search.steps.size < 20
}
