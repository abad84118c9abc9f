// Weighted least squares, for many equations that each name only a few unknowns.
import math

// An unknown's number, and what it's multiplied by.
pub data Term { unknown: Size, factor: F64 }

// The normal equations. Only the lower triangle of `products` is kept.
pub type System { size: Size, products: List<F64>, targets: List<F64> }

pub fn System.new(size: Size) -> System {
  System { size, products: List.filled(size * size, 0.0), targets: List.filled(size, 0.0) }
}

// Asks for the terms to add up to `target`. They have to be in rising order of their unknowns.
pub inline fn System.add(edit self, terms: [Term], target: F64, weight: F64) {
  for i in 0..terms.size {
    weighted = weight * terms[i].factor
    edit row = @products.chunk(terms[i].unknown, @size)
    for j in 0..=i { row[terms[j].unknown] += weighted * terms[j].factor }
    @targets[terms[i].unknown] += weighted * target
  }
}

pub fn System.merge(edit self, other: System) {
  require other.size == @size

  for at, product in other.products { @products[at] += product }
  for at, target in other.targets { @targets[at] += target }
}

// Solves by Cholesky's method. `damping` pulls every unknown toward zero, as a fraction of its own
// weight, which settles those that the equations leave open. Returns none if that isn't enough.
pub fn System.solve(take self, damping: F64) -> List<F64>? {
  size = @size
  var lower = @products, values = @targets
  for i in 0..size {
    lower[i * size + i] = lower[i * size + i] * (1.0 + damping) + damping
    for j in 0..=i {
      left = lower[i * size + j] - math.dot(lower.chunk(i, size)[..j], lower.chunk(j, size)[..j])
      if j == i and not (left > 0.0) { return none }
      lower[i * size + j] = if j == i { left.sqrt() } else { left / lower[j * size + j] }
    }

    values[i] = (values[i] - math.dot(lower.chunk(i, size)[..i], values[..i])) / lower[i * size + i]
  }

  for i in reverse 0..size {
    values[i] /= lower[i * size + i]
    for j in 0..i { values[j] -= lower[i * size + j] * values[i] }
  }

  values
}
