// A Householder QR factorization that grows by a column at a time. It solves least-squares
// problems, and finds the vector that its matrix shrinks most.
//
// Its unknowns can be kept real. Each row then stands for two, its real and its imaginary part, so
// R is real, and so are all coordinates and solutions.

import ./columns { divide, dot, largest_part, length, real_dot, subtract_multiple }
import ./complex { Complex, one, zero }

pub type Qr {
  rows: Size,
  has_real_unknowns: Bool,

  // Reflector k is a unit vector v, or zero, and stands for I - 2vv* on the rows from k on.
  reflectors: List<List<Complex>>,

  // The columns of R. Column k has its entries down to the diagonal, so k + 1 of them.
  pub readonly triangle: List<List<Complex>>,
}

pub fn Qr.new(rows: Size, has_real_unknowns: Bool = false) -> Qr {
  Qr { rows, has_real_unknowns, reflectors: [], triangle: [] }
}

fn Qr.equations(self) -> Size {
  if @has_real_unknowns { 2 * @rows } else { @rows }
}

// Adds a column to the matrix, which may come to have more columns than rows.
pub fn Qr.push(edit self, take column: List<Complex>) {
  require column.size == @rows

  entries = @reflected(column)
  diagonal = @triangle.size
  var upper = copy entries.first_items(diagonal)
  if diagonal < @equations() {
    var reflector = copy entries[diagonal..]
    upper.push(make_reflector(edit reflector))
    @reflectors.push(
      if @has_real_unknowns {
        packed(List.filled(diagonal % 2, zero) + reflector)
      } else {
        reflector
      }
    )
  }

  upper.grow_to(diagonal + 1, zero)
  @triangle.push(upper)
}

// The result has an entry for each equation.
fn Qr.reflected(self, take column: List<Complex>) -> List<Complex> {
  var entries = take column
  if @has_real_unknowns {
    for k, reflector in @reflectors { reflect_parts(edit entries[k / 2..], reflector) }
    return unpacked(entries)
  }

  for k, reflector in @reflectors {
    along = dot(reflector, entries[k..])
    subtract_multiple(edit entries[k..], along * 2.0, reflector)
  }

  entries
}

fn reflect_parts(edit entries: [Complex], reflector: [Complex]) {
  require entries.size == reflector.size

  along = 2.0 * real_dot(reflector, entries)
  for i in 0..entries.size { entries[i] -= reflector[i] * along }
}

// Makes one row of each two real entries, and pads an odd one with 0.
pub fn packed(reals: [Complex]) -> List<Complex> {
  reals.chunks(2).map(pair => Complex { re: pair[0].re, im: pair.get(1)?.re else 0.0 })
}

fn unpacked(rows: [Complex]) -> List<Complex> {
  List.filled_by(2 * rows.size, i => Complex {
    re: if i % 2 == 0 { rows[i / 2].re } else { rows[i / 2].im },
  })
}

// Turns a column into the reflector that moves all of it to its first entry, and returns that
// entry.
fn make_reflector(edit column: [Complex]) -> Complex {
  require column.size > 0

  size = length(column)
  if size == 0.0 { return zero }

  // The target is opposite the first entry, so that subtracting it cancels no digits.
  divide(edit column, size)
  first = column[0].abs()
  direction = if first < F64.smallest_normal() { one } else { column[0] / first }
  column[0] += direction
  divide(edit column, (2.0 + 2.0 * first).sqrt())
  -direction * size
}

// Returns the vector Ax that's nearest to b, as coordinates along Q's columns. Those are
// orthonormal, so two such vectors are as far apart as their coordinates.
pub fn Qr.coordinates(self, take b: List<Complex>) -> List<Complex> {
  require b.size == @rows, @triangle.size <= @equations()

  copy @reflected(b)[..@triangle.size]
}

// Returns the x for which Ax has these coordinates. It's scaled down if an entry would pass 1e50.
pub fn Qr.solution(self, take coordinates: List<Complex>) -> List<Complex> {
  var x = take coordinates
  @solve(@pivots(), edit x)
  x
}

// Returns the nearest coordinates whose solution is orthogonal to each of the conditions.
pub fn Qr.constrained(self, coordinates: [Complex], conditions: [List<Complex>]) -> List<Complex> {
  pivots = @pivots()
  var nearest = copy coordinates, directions = List<List<Complex>>()
  for condition in conditions {
    var direction = copy condition
    @solve_adjoint(pivots, edit direction)
    for other in directions {
      subtract_multiple(edit direction, dot(other, direction), other)
    }

    divide(edit direction, length(direction))
    subtract_multiple(edit nearest, dot(direction, nearest), direction)
    directions.push(direction)
  }

  nearest
}

// Inverse iteration is slow only when the two smallest singular values are nearly equal. Then any
// blend of their vectors is nearly as good as the best, so it's safe to stop.
const max_iterations = 100

// Returns a unit vector x that makes |Ax| as small as possible. It's real if the matrix is. The
// matrix should be scaled so that its entries are far from 1e-100 and 1e100.
pub fn Qr.smallest_singular_vector(self) -> List<Complex> {
  pivots = @pivots()

  // The start is irregular so that no symmetry of the matrix makes it orthogonal to the answer.
  var vector = List.filled_by(pivots.size, k => Complex { re: 1.5 + (F64(k) * F64(k)).sin() })
  for _ in 0..max_iterations {
    var next = copy vector
    @solve_adjoint(pivots, edit next)
    @solve(pivots, edit next)
    divide(edit next, length(next))

    subtract_multiple(edit vector, one, next)
    change = length(vector)
    vector = next
    if change <= 4.0 * F64.epsilon() { break }
  }

  vector
}

fn Qr.pivots(self) -> List<Complex> { @triangle.map(column => pivot_of(column)) }

// A singular matrix has a zero on R's diagonal. Dividing by a negligible number in its place gives
// a vector in the null space, which is the answer.
fn pivot_of(column: [Complex]) -> Complex {
  negligible = max(1e-30 * largest_part(column), 1e-100)
  diagonal = column[column.size - 1]
  if diagonal.largest_part() < negligible { Complex { re: negligible } } else { diagonal }
}

// Replaces b with a positive multiple of the x for which Rx = b.
fn Qr.solve(self, pivots: [Complex], edit b: [Complex]) {
  for k, column in reverse @triangle {
    divide_entry(edit b, k, pivots[k])
    solved = b[k]
    subtract_multiple(edit b[..k], solved, column[..k])
  }
}

// The same, for R's conjugate transpose.
fn Qr.solve_adjoint(self, pivots: [Complex], edit b: [Complex]) {
  for k, column in @triangle {
    b[k] -= dot(column[..k], b[..k])
    divide_entry(edit b, k, pivots[k].conj())
  }
}

// Only the solution's direction matters, so it's scaled down before small pivots can overflow it.
fn divide_entry(edit vector: [Complex], k: Size, pivot: Complex) {
  vector[k] = vector[k] / pivot
  size = vector[k].largest_part()
  if size > 1e50 { divide(edit vector, size) }
}
