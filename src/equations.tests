fn equation_of(factors: [Int]) -> Equation {
  Equation(List.filled_by(factors.size, at => (Size(at), factors[at])))
}

fn system_of(rows: [List<Int>]) -> System {
  var system = System()
  for row in rows { system.add(equation_of(row)) }
  system
}

test "an equation that follows from the others adds nothing" {
  system = system_of([[1, -1, 0], [0, 2, -2], [3, 0, -3], [0, 0, 0]])
  expect system.rank() == 2
  expect system.implies(equation_of([5, -2, -3]))
  expect not system.implies(equation_of([1, 1, 1]))
}

expect Equation([(2, 5), (0, 1), (2, -5), (1, 0)]) == Equation([(0, 1)])

test "equations that differ by one part in 10^36 are independent" {
  n = 1_000_000_000_000_000_000
  expect system_of([[n, n + 1], [n - 1, n]]).rank() == 2
  expect system_of([[n, n + 2], [n / 2, n / 2 + 1]]).rank() == 1
}

fn determinant(rows: [List<Int>]) -> Int {
  if rows.is_empty() { return 1 }

  var total = 0
  for at, factor in rows[0] {
    minor = rows[1..].map(row => row[..at] + row[at + 1..])
    total += (if at % 2 == 0 { factor } else { -factor }) * determinant(minor)
  }

  total
}

fn chosen<T: Copy>(items: [T], mask: Int) -> List<T> {
  List.filled_by(items.size, at => at).filter(at => ((mask >> at) & 1) == 1).map(at => items[at])
}

// The size of the largest square of factors whose determinant isn't zero.
fn model_rank(rows: [List<Int>]) -> Int {
  var rank = 0
  for row_mask in 0..1 << rows.size {
    for column_mask in 0..16 {
      square = chosen(rows, row_mask).map(row => chosen(row, column_mask))
      if square.all(row => row.size == square.size) and determinant(square) != 0 {
        rank = max(rank, square.size)
      }
    }
  }

  rank
}

// With such small factors, equations often depend on each other.
type Small = Int where -2 <= it <= 2

test "the rank is that of the largest determinant that isn't zero" (factors: [[Small; 4]; 5]) {
  rows = factors.map(row => row.map(factor => Int(factor)))
  for count in 0..rows.size {
    system = system_of(rows[..count])
    expect system.rank() == model_rank(rows[..count])
    expect system.implies(equation_of(rows[count]))
      == (model_rank(rows[..count + 1]) == system.rank())
  }
}
