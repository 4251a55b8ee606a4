// Linear equations with whole-number factors, which are solved exactly. Each says that a sum of
// terms is zero. Eliminating multiplies the factors together, so they can be of any size.

import big { Integer, Nat }

data Term { unknown: Size, factor: Integer }

// The terms are in order of their unknowns.
pub type Equation { terms: List<Term> }
  claim every term in @terms { term.factor.value() != 0 }

// A value for each unknown. Any that are left out are zero.
pub data Values { numbers: List<Integer> }

pub spec fn Values.of(self, unknown: Int) -> Int { @numbers.get(unknown)?.value() else 0 }

spec fn total(terms: [Term], values: Values) -> Int {
  terms.sum(term => term.factor.value() * values.of(term.unknown))
}

pub spec fn Equation.holds_for(self, values: Values) -> Bool { total(@terms, values) == 0 }

// Each pair is an unknown and its factor.
pub fn Equation.new(pairs: [(Size, Int)]) -> Equation {
  claim every values: Values {
    result.holds_for(values) == (pairs.sum(pair => pair.1 * values.of(pair.0)) == 0)
  }

  var sum = Equation { terms: [] }
  one = Integer.from_int(1)
  for at, (unknown, factor) in pairs {
    invariant every values: Values {
      total(sum.terms, values) == pairs[..at].sum(pair => pair.1 * values.of(pair.0))
    }

    var alone = Equation { terms: [] }
    alone.add_term(unknown, Integer.from_int(factor))
    sum = combine(sum, one, alone, one)
  }

  sum
}

fn Equation.add_term(edit self, unknown: Size, take factor: Integer) {
  claim every values: Values {
    total(@terms, values) == total(old @terms, values) + factor.value() * values.of(unknown)
  }

  if not factor.is_zero() { @terms.push(Term { unknown, factor }) }
}

// Returns a times x, plus b times y.
fn combine(a: Equation, x: Integer, b: Equation, y: Integer) -> Equation {
  claim every values: Values {
    total(result.terms, values)
      == x.value() * total(a.terms, values) + y.value() * total(b.terms, values)
  }

  var sum = Equation { terms: [] }, i = 0, j = 0
  while i < a.terms.size or j < b.terms.size {
    invariant 0 <= i <= a.terms.size and 0 <= j <= b.terms.size
    invariant every values: Values {
      total(sum.terms, values)
        == x.value() * total(a.terms[..i], values) + y.value() * total(b.terms[..j], values)
    }

    if j == b.terms.size or (i < a.terms.size and a.terms[i].unknown < b.terms[j].unknown) {
      sum.add_term(a.terms[i].unknown, a.terms[i].factor.mul(x))
      i += 1
    } else if i == a.terms.size or b.terms[j].unknown < a.terms[i].unknown {
      sum.add_term(b.terms[j].unknown, b.terms[j].factor.mul(y))
      j += 1
    } else {
      sum.add_term(a.terms[i].unknown, a.terms[i].factor.mul(x).add(b.terms[j].factor.mul(y)))
      i += 1
      j += 1
    }
  }

  sum
}

// Without this, each elimination could double the length of the factors.
fn lowest_terms(take equation: Equation) -> Equation {
  claim every values: Values { result.holds_for(values) == equation.holds_for(values) }

  var common = Nat.zero()
  for term in equation.terms {
    common = common.gcd(term.factor.magnitude)
    if common.to_u64() == 1 { return equation }
  }

  divisor = common.to_integer()
  var reduced = Equation { terms: [] }
  for at, term in equation.terms {
    invariant at > 0 or reduced.terms.is_empty()
    invariant at == 0 or divisor.value() != 0
    invariant every values: Values {
      total(reduced.terms, values) * divisor.value() == total(equation.terms[..at], values)
    }

    division = term.factor.div_rem_truncated(divisor) else panic("no factor is zero")
    if not division.remainder.is_zero() { panic("a common divisor divides every factor") }
    reduced.add_term(term.unknown, division.quotient)
  }

  reduced
}

fn Equation.term_for(self, unknown: Size) -> read Term? {
  term = try @terms.get(@terms.partition_point(other => other.unknown < unknown))
  if term.unknown == unknown { term } else { none }
}

// Uses another equation to take its last unknown out of this one.
fn Equation.eliminate(edit self, solved: Equation) {
  claim every values: Values {
    if solved.holds_for(values) { @holds_for(values) == (old self).holds_for(values) }
  }

  pivot = solved.terms.last() else return
  term = @term_for(pivot.unknown) else return
  self = lowest_terms(combine(self, pivot.factor, solved, term.factor.neg()))
}

// Independent equations. Each is filed under its last unknown, which is in none of the others.
pub type System { solved: Map<Size, Equation> = Map() }

pub fn System.new() -> System {
  claim every values: Values { result.holds_for(values) }

  System {}
}

pub spec fn System.holds_for(self, values: Values) -> Bool {
  every _, equation in @solved { equation.holds_for(values) }
}

// How many of the equations that were added are independent.
pub fn System.rank(self) -> Size { @solved.size }

// What the equation says about the unknowns that are still free.
fn System.reduce(self, equation: Equation) -> Equation {
  claim every values: Values {
    if @holds_for(values) { result.holds_for(values) == equation.holds_for(values) }
  }

  var rest = equation
  for term in equation.terms {
    if @solved.get(term.unknown) is some(solved) { rest.eliminate(solved) }
  }

  rest
}

// Whether the equation holds for every solution, so that adding it would change nothing.
pub fn System.implies(self, equation: Equation) -> Bool {
  claim every values: Values {
    if result and @holds_for(values) { equation.holds_for(values) }
  }

  @reduce(equation).terms.is_empty()
}

pub fn System.add(edit self, equation: Equation) {
  // No solution is lost, unless the equation rules it out.
  claim every values: Values {
    if (old self).holds_for(values) and equation.holds_for(values) { @holds_for(values) }
  }

  rest = @reduce(equation)
  pivot = rest.terms.last()?.unknown else return
  for _, edit solved in @solved { solved.eliminate(rest) }
  @solved[pivot] = rest
}
