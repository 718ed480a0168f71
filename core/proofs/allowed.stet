// Why the doubt covers every allowed star, and no more than the furthest. None of this is built.
//
// `gap` is an allowed star's exact polynomial minus the stated star's, in terms of the reach.

part of doubt

// The sizes of a term, in units of 2^-128 turns at the end of the reach, and of what its
// uncertainty allows, over a common divisor.
spec fn term_and_limit(gap: Exact, texts: [Text], scale: Int, power: Int) -> (Int, Int) {
  limit = width_in(texts, power).in_units(big.power(2, scale * power), factorial_of(power))
  ((gap.terms.get(power) else 0) * limit.below, limit.above * gap.divisor)
}

// Says that every term is within its uncertainty.
pub spec fn is_allowed(gap: Exact, texts: [Text], scale: Int) -> Bool {
  gap.divisor > 0 and gap.terms.size >= texts.size and every power in 0..gap.terms.size {
    magnitude(term_and_limit(gap, texts, scale, power).0)
      <= term_and_limit(gap, texts, scale, power).1
  }
}

// Says that every term is at the top of its interval. After the epoch, that's the exact doubt.
pub spec fn is_furthest(gap: Exact, texts: [Text], scale: Int) -> Bool {
  gap.divisor > 0 and gap.terms.size >= texts.size and every power in 0..gap.terms.size {
    term_and_limit(gap, texts, scale, power).0 == term_and_limit(gap, texts, scale, power).1
  }
}

pub proof fn Doubt.covers_allowed(self, gap: Exact, texts: [Text], scale: Int) {
  require @is_for(texts, scale), is_allowed(gap, texts, scale), @sees(magnitude(gap.x))
  claim magnitude(gap.value()) <= @turns(magnitude(gap.x)) * gap.unit()

  prove every power in 0..gap.terms.size { @covers_term(gap, power) } by {
    @term_is_rounded_up(gap, texts, scale, power)
  }

  @covers_from(gap, 0)
  prove @unit_from(gap, 0) == gap.unit() and at_reach(0) == 1

  // At the epoch nothing is rounded down, so nothing is added.
  if gap.x == 0 {
    prove @covers_term(gap, 0)
    prove @turns(0) == @coefficients[0].units()
    prove gap.value() == gap.terms[0] * denominator(gap.terms.size)
    product_is_bounded(
      gap.terms[0],
      @turns(0) * gap.divisor,
      denominator(gap.terms.size),
      denominator(gap.terms.size),
    )
  }
}

// The doubt is at most 3 units a term above the exact value, and is refused only if that's nearly
// `max_doubt`.
pub proof fn Doubt.is_near_furthest(self, gap: Exact, texts: [Text], scale: Int) {
  require @is_for(texts, scale), is_furthest(gap, texts, scale), 0 <= gap.x < one()

  spec turns = if @is_given(gap.x) { @turns(gap.x) } else { max_doubt * (1 << 128) }

  claim (turns - 3 * gap.terms.size) * gap.unit() <= gap.value()

  prove every power in 0..gap.terms.size { @is_near_term(gap, power) } by {
    @term_is_rounded_up(gap, texts, scale, power)
  }

  spec x = min(@x_of(gap.x), one() - 1)
  @is_near_from(gap, 0, x)
  prove @unit_from(gap, 0) == gap.unit() and at_reach(0) == 1
}

// A term at the reach times `at_reach` compares with one at the horizon times `at_horizon`.
spec fn at_reach(power: Int) -> Int { big.power(1 << 64, power) }

spec fn Doubt.at_horizon(self, power: Int) -> Int { big.power(Int(@stretch), power) }

spec fn Doubt.covers_term(self, gap: Exact, power: Int) -> Bool {
  magnitude(gap.terms.get(power) else 0) * at_reach(power)
    <= units_of(@coefficients, power) * (@at_horizon(power) * gap.divisor)
}

spec fn Doubt.is_near_term(self, gap: Exact, power: Int) -> Bool {
  term = gap.terms.get(power) else 0
  term >= 0
    and term * at_reach(power)
      >= (units_of(@coefficients, power) - 1) * (@at_horizon(power) * gap.divisor)
}

proof fn Doubt.term_is_rounded_up(self, gap: Exact, texts: [Text], scale: Int, power: Int) {
  require @is_for(texts, scale), gap.divisor > 0, power >= 0

  spec pair = term_and_limit(gap, texts, scale, power)

  claim if magnitude(pair.0) <= pair.1 { @covers_term(gap, power) }
  claim if pair.0 == pair.1 { @is_near_term(gap, power) }

  spec limit = width_in(texts, power).in_units(big.power(2, scale * power), factorial_of(power))
  spec term = gap.terms.get(power) else 0
  spec units = units_of(@coefficients, power)
  prove limit.below > 0 and limit.above >= 0
  prove is_term(units, width_in(texts, power), power, Horizon { scale, stretch: Int(@stretch) })
  rounds_up_across(
    Ratio { above: term, below: gap.divisor },
    limit,
    Ratio { above: at_reach(power), below: @at_horizon(power) },
    units,
  )
}

// `units` is `limit * factor`, rounded up.
proof fn rounds_up_across(term: Ratio, limit: Ratio, factor: Ratio, units: Int) {
  require term.below > 0, limit.below > 0, factor.above > 0, factor.below > 0
  require (units - 1) * limit.below * factor.below
    <= limit.above * factor.above
    <= units * limit.below * factor.below
  claim if magnitude(term.above * limit.below) <= limit.above * term.below {
    magnitude(term.above) * factor.above <= units * (factor.below * term.below)
  }

  claim if term.above * limit.below == limit.above * term.below {
    term.above * factor.above >= (units - 1) * (factor.below * term.below)
  }

  factor_cancels(magnitude(term.above) * limit.below, limit.above * term.below, factor.above)
}

proof fn Doubt.covers_from(self, gap: Exact, power: Int) {
  spec x = @x_of(magnitude(gap.x))

  require gap.divisor > 0, 0 <= power <= gap.terms.size, x < one()
  require every n in 0..gap.terms.size { @covers_term(gap, n) }
  decreases gap.terms.size - power

  claim magnitude(exact_value(gap.terms, power, gap.x)) * at_reach(power)
    <= (horner(@coefficients, power, x) + 2 * max(@coefficients.size - 1 - power, 0))
      * @unit_from(gap, power)

  is_never_negative(@coefficients, power, x)
  if power < gap.terms.size {
    @covers_from(gap, power + 1)
    is_never_negative(@coefficients, power + 1, x)
    is_within_weight(@coefficients, power + 1, x)
    weight_falls(@coefficients, power + 1)

    spec below = denominator(gap.terms.size - power - 1)
    spec unit = @at_horizon(power) * gap.divisor * below
    spec exact = exact_value(gap.terms, power + 1, gap.x)
    spec rest = horner(@coefficients, power + 1, x)
    spec spare = 2 * max(@coefficients.size - 2 - power, 0)
    spec next = rounded_product(rest, x) + 2 * max(@coefficients.size - 1 - power, 0)
    prove unit > 0
    stretch_cancels(
      magnitude(gap.x),
      x + 1,
      magnitude(exact) * at_reach(power),
      (rest + spare) * unit,
      Int(@stretch),
    )
    prove (x + 1) * (rest + spare) <= next * one() by {
      product_is_bounded(x + 1, one(), spare, spare)
    }

    factor_cancels((x + 1) * (rest + spare), next * one(), unit)
    factor_cancels(
      magnitude(gap.terms[power]) * at_reach(power),
      units_of(@coefficients, power) * (@at_horizon(power) * gap.divisor),
      below,
    )
    sizes_add(gap.terms[power], one() * below, gap.x, exact, at_reach(power))
    prove @unit_from(gap, power) == one() * unit
    prove exact_value(gap.terms, power, gap.x) == gap.terms[power] * (one() * below) + gap.x * exact
    prove magnitude(exact_value(gap.terms, power, gap.x)) * at_reach(power)
      <= (units_of(@coefficients, power) + next) * (one() * unit)
    prove horner(@coefficients, power, x)
      == units_of(@coefficients, power) + rounded_product(rest, x)
  }
}

proof fn sizes_add(term: Int, below: Int, x: Int, rest: Int, factor: Int) {
  require below > 0, factor > 0
  claim magnitude(term * below + x * rest) * factor
    <= (magnitude(term) * below + magnitude(x) * magnitude(rest)) * factor
}

proof fn Doubt.is_near_from(self, gap: Exact, power: Int, x: Int) {
  require gap.divisor > 0, 0 <= power <= gap.terms.size, @coefficients.size <= gap.terms.size
  require gap.x >= 0, 0 <= x <= min(@x_of(gap.x), one())
  require every n in 0..gap.terms.size { @is_near_term(gap, n) }
  decreases gap.terms.size - power
  claim exact_value(gap.terms, power, gap.x) >= 0
  claim exact_value(gap.terms, power, gap.x) * at_reach(power)
    >= (horner(@coefficients, power, x) - (gap.terms.size - power)) * @unit_from(gap, power)

  if power < gap.terms.size {
    @is_near_from(gap, power + 1, x)

    spec below = denominator(gap.terms.size - power - 1)
    spec unit = @at_horizon(power) * gap.divisor * below
    spec exact = exact_value(gap.terms, power + 1, gap.x) * at_reach(power)
    spec rest = horner(@coefficients, power + 1, x)
    spec spare = gap.terms.size - power - 1
    prove unit > 0 and exact >= 0
    prove x * ((rest - spare) * unit) <= gap.x * exact by {
      if rest >= spare {
        stretch_cancels((rest - spare) * unit, exact, x, gap.x, Int(@stretch))
      }
    }

    prove (rounded_product(rest, x) - spare) * one() <= x * (rest - spare) by {
      product_is_bounded(x, one(), spare, spare)
    }

    factor_cancels((rounded_product(rest, x) - spare) * one(), x * (rest - spare), unit)
    factor_cancels(
      (units_of(@coefficients, power) - 1) * (@at_horizon(power) * gap.divisor),
      gap.terms[power] * at_reach(power),
      below,
    )
    prove @unit_from(gap, power) == one() * unit
    prove exact_value(gap.terms, power, gap.x) * at_reach(power)
      == gap.terms[power] * at_reach(power) * (one() * below) + gap.x * exact
    prove exact_value(gap.terms, power, gap.x) * at_reach(power)
      >= (units_of(@coefficients, power) - 1 + rounded_product(rest, x) - spare) * (one() * unit)
    prove horner(@coefficients, power, x)
      == units_of(@coefficients, power) + rounded_product(rest, x)
  }
}

spec fn Doubt.unit_from(self, gap: Exact, power: Int) -> Int {
  @at_horizon(power) * gap.divisor * denominator(gap.terms.size - power)
}

proof fn is_within_weight(coefficients: [Fixed], power: Int, x: Int) {
  require magnitude(x) <= one()
  decreases coefficients.size - power
  claim magnitude(horner(coefficients, power, x)) <= weight_from(coefficients, power)

  if 0 <= power < coefficients.size { is_within_weight(coefficients, power + 1, x) }
}
