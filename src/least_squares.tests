fn term(unknown: Size, factor: F64) -> Term { Term { unknown, factor } }

fn rounded(take system: System) -> List<Text>? {
  system.solve(1e-12).map(values => values.map(value => value.to_fixed(4)))
}

test "it fits a line, with the points in two parts and one of them counted twice" {
  var system = System.new(2), other = System.new(2)
  system.add([term(0, 1.0), term(1, 0.0)], 1.0, 1.0)
  system.add([term(0, 1.0), term(1, 1.0)], 5.0, 2.0)
  other.add([term(0, 1.0), term(1, 2.0)], 5.0, 1.0)
  system.merge(other)
  expect rounded(system) == ["2.0000", "2.0000"]
}

test "an unknown that no equation names stays at zero" {
  var system = System.new(3)
  system.add([term(0, 1.0), term(2, 1.0)], 3.0, 1.0)
  system.add([term(0, 1.0), term(2, -1.0)], 1.0, 1.0)
  expect rounded(system) == ["2.0000", "0.0000", "1.0000"]
}

test "equations that aren't numbers have no solution" {
  var system = System.new(1)
  system.add([term(0, F64.infinity())], 1.0, 0.0)
  expect rounded(system) is none
}
