// One equation of the simplex tableau. It holds only whole numbers, so nothing is ever rounded, and
// only the terms that aren't 0, since a comparison of two paths mentions few of a network's edges.

import big { Integer }
import ./fraction { divide_exactly, gcd }

pub data Term { variable: Size, coefficient: Integer }

// scale × basic + the sum of the terms = constant
//
// The scale is positive. The terms are in order of their variables, and don't include the basic
// one.
pub data Row { basic: Size, scale: Integer, terms: List<Term>, constant: Integer }

// Returns where a variable is among the terms.
pub fn Row.find(self, variable: Size) -> Size? {
  at = @terms.partition_point(term => term.variable < variable)
  if at < @terms.size and @terms[at].variable == variable { at } else { none }
}

// Rewrites the equation so that the variable of terms[at] is the basic one.
pub fn Row.solve_for(edit self, at: Size) {
  Term { variable, coefficient } = @terms.remove(at)
  leaving = Term { variable: @basic, coefficient: replace(edit @scale, coefficient) }
  @terms.insert(@terms.partition_point(term => term.variable < leaving.variable), leaving)
  @basic = variable
  if @scale.negative {
    @scale = @scale.neg()
    @negate_all_but_scale()
  }
}

// Replaces the basic variable x with bound - x.
pub fn Row.reflect(edit self, bound: Int) {
  @constant = @constant.sub(@scale.mul_int(bound))
  @negate_all_but_scale()
}

// Replaces a variable x with x + amount.
pub fn Row.shift(edit self, variable: Size, amount: Int) {
  if variable == @basic {
    @constant = @constant.sub(@scale.mul_int(amount))
  } else if @find(variable) is some(at) {
    @constant = @constant.sub(@terms[at].coefficient.mul_int(amount))
  }
}

fn Row.negate_all_but_scale(edit self) {
  for edit term in @terms { term.coefficient = term.coefficient.neg() }
  @constant = @constant.neg()
}

// Removes the other row's basic variable from this one, by adding a multiple of that row. Returns
// a measure of the work that this took.
pub fn Row.eliminate(edit self, other: Row) -> ignorable Int {
  at = @find(other.basic) else return 1
  var factor = @terms.remove(at).coefficient.neg()
  if not is_one(other.scale) {
    // Rows often share most of a scale, and then there's little to multiply by or to divide out.
    common = gcd(factor, other.scale)
    factor = divide_exactly(factor, common)
    @multiply(divide_exactly(other.scale, common))
  }

  @terms = add_multiple(replace(edit @terms, []), factor, other.terms)
  @constant = @constant.add(other.constant.mul(factor))
  @reduce()
  1 + @terms.size
}

fn Row.multiply(edit self, factor: Integer) {
  if is_one(factor) { return }
  @scale = @scale.mul(factor)
  for edit term in @terms { term.coefficient = term.coefficient.mul(factor) }
  @constant = @constant.mul(factor)
}

// Divides out any common factor. Without this, the numbers would grow with every pivot.
fn Row.reduce(edit self) {
  if is_one(@scale) { return }
  var common = gcd(@scale, @constant)
  for term in @terms {
    if is_one(common) { return }
    common = gcd(common, term.coefficient)
  }

  @scale = divide_exactly(@scale, common)
  for edit term in @terms { term.coefficient = divide_exactly(term.coefficient, common) }
  @constant = divide_exactly(@constant, common)
}

fn is_one(number: Integer) -> Bool { number.to_int() == 1 }

// Returns terms + factor × others.
fn add_multiple(take terms: List<Term>, factor: Integer, others: [Term]) -> List<Term> {
  var sum = List<Term>(), next = 0
  sum.reserve(terms.size + others.size)
  for term in take terms {
    while next < others.size and others[next].variable < term.variable {
      sum.push(others[next].times(factor))
      next += 1
    }

    if next < others.size and others[next].variable == term.variable {
      coefficient = term.coefficient.add(others[next].coefficient.mul(factor))
      if not coefficient.is_zero() { sum.push(Term { variable: term.variable, coefficient }) }
      next += 1
    } else {
      sum.push(term)
    }
  }

  for other in others[next..] { sum.push(other.times(factor)) }
  sum
}

fn Term.times(self, factor: Integer) -> Term {
  Term { variable: @variable, coefficient: @coefficient.mul(factor) }
}
