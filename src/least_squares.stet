// Linear least squares in up to three unknowns, by Givens rotations.
//
// The normal equations would be shorter, but they square the spread of the weights, and then one
// very precise survey wipes out all the others.

pub type Unknowns = Int where 1 <= it <= 3

// A value for each unknown. Any past the system's count of unknowns is ignored, or returned as 0.
pub type Row = [F64; 3]

// The equations so far, rotated into the upper triangular form `triangle · x = targets`.
pub type System {
  unknowns: Unknowns,
  triangle: [Row; 3],
  targets: Row,
  pub readonly leftover: F64,  // the sum of squared residuals at the solution
}

pub fn System.new(unknowns: Unknowns) -> System {
  System { unknowns, triangle: [[0.0; 3]; 3], targets: [0.0; 3], leftover: 0.0 }
}

fn rotate(edit a: F64, edit b: F64, cosine: F64, sine: F64) {
  rotated = cosine * a + sine * b
  b = cosine * b - sine * a
  a = rotated
}

// Adds the equation `coefficients · x = value`, whose error has a standard deviation of 1.
pub fn System.add(edit self, coefficients: Row, value: F64) {
  var row = coefficients, target = value
  for i in 0..@unknowns {
    if row[i] == 0.0 { continue }
    length = @triangle[i][i].hypot(row[i])
    cosine = @triangle[i][i] / length
    sine = row[i] / length
    @triangle[i][i] = length
    for j in i + 1..@unknowns { rotate(edit @triangle[i][j], edit row[j], cosine, sine) }
    rotate(edit @targets[i], edit target, cosine, sine)
  }

  @leftover += target * target
}

// Returns none if the equations leave an unknown out, or the arithmetic overflowed.
pub fn System.solution(self) -> Row? {
  var x = [0.0; 3]
  for i in reverse 0..@unknowns {
    var rest = @targets[i]
    for j in i + 1..@unknowns { rest -= @triangle[i][j] * x[j] }
    x[i] = rest / @triangle[i][i]
  }

  if x.all(value => value.is_finite()) { x } else { none }
}

// How much lower the sum of squared residuals is at the solution than at x = 0.
pub fn System.improvement(self) -> F64 { @targets.sum(target => target * target) }

// The standard error of `gradient · x` at the solution, allowing for the unknowns' correlations.
pub fn System.standard_error(self, gradient: Row) -> F64 {
  var parts = [0.0; 3], error = 0.0
  for i in 0..@unknowns {
    var rest = gradient[i]
    for j in 0..i { rest -= @triangle[j][i] * parts[j] }
    parts[i] = rest / @triangle[i][i]
    error = error.hypot(parts[i])
  }

  error
}
