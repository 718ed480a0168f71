// Why an estimate is within `max_error` units of the full evaluation. None of this is built.

part of estimate

spec fn is_rounded_down(count: Int, exact: Int, unit: Int) -> Bool {
  count * unit <= exact < (count + 1) * unit
}

spec fn is_close(count: Int, exact: Int, unit: Int) -> Bool {
  magnitude(count * unit - exact) <= max_error * unit
}

// Says that `product` is within 2.25 of `a * b / 2^128`.
spec fn is_product(product: Int, a: Int, b: Int) -> Bool {
  magnitude(product * (1 << 128) - a * b) <= 9 << 126
}

// A product of two Words, in units of 2^128, 2^64 and 1.
spec data Parts { high: Int, middle: Int, low: Int }

proof fn Parts.lose_little(self, crossed: Int) {
  require 0 <= @middle - crossed * (1 << 64) < 1 << 65, magnitude(@low) <= 1 << 126
  claim magnitude(
    (@high + crossed) * (1 << 128) - (@high * (1 << 128) + @middle * (1 << 64) + @low)
  ) <= 9 << 126
}

spec fn is_small(number: Int) -> Bool { magnitude(number) <= max_high_word * (1 << 64) }

// A term's unit, in the units of the full evaluation.
spec fn unit_of(power: Int, narrowing: Int, extra_bits: Int) -> Int {
  big.power(2, 64 + narrowing * power - extra_bits)
}

spec fn coefficient(coefficients: [Fixed], power: Int) -> Int {
  if 0 <= power < coefficients.size { coefficients[power].units() } else { 0 }
}

spec fn Term.is_for(
  self,
  coefficients: [Fixed],
  power: Int,
  narrowing: Int,
  extra_bits: Int,
) -> Bool {
  is_rounded_down(
    Int(@phase),
    coefficient(coefficients, power),
    unit_of(power, narrowing, extra_bits),
  )
    and is_rounded_down(
      Int(@slope),
      coefficient(coefficients, power + 1) * (power + 1),
      unit_of(power, narrowing, 0),
    )
}

spec fn are_for(terms: [Term], coefficients: [Fixed], narrowing: Int, extra_bits: Int) -> Bool {
  opaque

  every i, term in terms {
    term.is_for(coefficients, coefficients.size - 1 - i, narrowing, extra_bits)
  }
}

spec fn phase_words(terms: [Term], count: Int) -> Int {
  decreases count

  if 0 < count <= terms.size {
    phase_words(terms, count - 1) + Int(words_in(terms[count - 1].phase))
  } else {
    0
  }
}

spec fn slope_words(terms: [Term], count: Int) -> Int {
  decreases count

  if 0 < count <= terms.size {
    slope_words(terms, count - 1) + Int(words_in(terms[count - 1].slope))
  } else {
    0
  }
}

spec fn have_room(terms: [Term]) -> Bool {
  opaque

  every count in 0..terms.size + 1 {
    phase_words(terms, count) <= max_high_word and slope_words(terms, count) <= max_high_word
  }
}

spec fn Estimator.phase_in_full(self, elapsed: Fixed, power: Int) -> Int {
  horner(@coefficients, power, of_reach(elapsed.units(), @scale))
}

// The full evaluation finds the slope another way, so only the last partial sum is the same.
spec fn Estimator.slope_in_full(self, elapsed: Fixed, power: Int) -> Int {
  derivative(@coefficients, power, of_reach(elapsed.units(), @scale))
}

spec fn derivative(coefficients: [Fixed], power: Int, x: Int) -> Int {
  horner_slope(coefficients, power, x) + power * horner(coefficients, power + 1, x)
}

// Says that these are the partial sums of the first `count` terms.
spec fn Estimator.has_followed(self, elapsed: Fixed, count: Int, phase: Int, slope: Int) -> Bool {
  opaque

  power = @terms.size - count
  narrowing = @scale - window_bits
  is_close(phase, @phase_in_full(elapsed, power), unit_of(power, narrowing, @extra_bits))
    and is_close(slope, @slope_in_full(elapsed, power), unit_of(power, narrowing, 0))
    and magnitude(phase) <= phase_words(@terms, count) * (1 << 64)
    and magnitude(slope) <= slope_words(@terms, count) * (1 << 64)
}

proof fn Estimator.starts_close(self, elapsed: Fixed) {
  claim @has_followed(elapsed, 1, Int(@terms[0].phase), 0) and is_small(Int(@terms[0].phase))

  spec last = @terms.size - 1
  prove @terms[0].is_for(@coefficients, last, @scale - window_bits, @extra_bits)
  prove phase_words(@terms, 1) <= max_high_word
}

proof fn Estimator.stays_close(
  self,
  elapsed: Fixed,
  count: Int,
  phase: Int,
  slope: Int,
  phase_product: Int,
  slope_product: Int,
) {
  require 1 <= count < @terms.size, -half_window <= elapsed.whole < half_window
  require @has_followed(elapsed, count, phase, slope), is_small(phase), is_small(slope)
  require is_product(phase_product, elapsed.units().floor_div(1 << window_bits), phase)
  require is_product(slope_product, elapsed.units().floor_div(1 << window_bits), slope)

  spec next_phase = phase_product + Int(@terms[count].phase)
  spec next_slope = slope_product + Int(@terms[count].slope)

  claim @has_followed(elapsed, count + 1, next_phase, next_slope)
    and is_small(next_phase)
    and is_small(next_slope)

  spec power = @terms.size - count - 1
  spec narrowing = @scale - window_bits
  spec x = of_reach(elapsed.units(), @scale)
  spec time = Time { elapsed: elapsed.units(), x, widening: big.power(2, narrowing) }
  big.power_of_two_is_shift(narrowing)
  shift_of_sum(narrowing, 64 - @scale)
  prove @terms[count].is_for(@coefficients, power, narrowing, @extra_bits)
  prove phase_words(@terms, count + 1) <= max_high_word
    and slope_words(@terms, count + 1) <= max_high_word

  units_grow(power, narrowing, @extra_bits)
  product_stays_close(
    time,
    unit_of(power, narrowing, @extra_bits),
    phase,
    @phase_in_full(elapsed, power + 1),
    phase_product,
  )
  prove is_close(next_phase, @phase_in_full(elapsed, power), unit_of(power, narrowing, @extra_bits))

  units_grow(power, narrowing, 0)
  derivative_steps(@coefficients, power, x)
  product_stays_close(
    time,
    unit_of(power, narrowing, 0),
    slope,
    @slope_in_full(elapsed, power + 1),
    slope_product,
  )
  prove is_close(next_slope, @slope_in_full(elapsed, power), unit_of(power, narrowing, 0))
}

proof fn Estimator.ends_close(self, elapsed: Fixed, phase: Int, slope: Int) {
  require @has_followed(elapsed, @terms.size, phase, slope)
  claim is_close(phase, @phase_in_full(elapsed, 0), 1 << (64 - @extra_bits))
  claim is_close(slope, @slope_in_full(elapsed, 0), 1 << 64)
}

// One time, in seconds and as a fraction of a reach that's `widening` windows long.
spec data Time { elapsed: Int, x: Int, widening: Int }

spec fn Time.is_in_window(self) -> Bool {
  @widening > 0 and magnitude(@elapsed) <= 1 << 160 and @x * @widening == @elapsed * (1 << 31)
}

// A product halves the error so far, and adds under 2.75 units of its own.
proof fn product_stays_close(time: Time, unit: Int, estimate: Int, exact: Int, product: Int) {
  require time.is_in_window(),
    unit > 0,
    is_small(estimate),
    is_close(estimate, exact, unit * time.widening)
  require is_product(product, time.elapsed.floor_div(1 << window_bits), estimate)
  claim magnitude(product * unit * (1 << 192) - exact * time.x)
    <= (2 * max_error + 11) * (1 << 190) * unit
  claim magnitude(product) <= magnitude(estimate) + 3

  spec place = time.elapsed.floor_div(1 << window_bits)
  product_is_bounded(place, 1 << 127, estimate, magnitude(estimate))
  product_is_bounded(
    time.elapsed - place * (1 << window_bits),
    1 << window_bits,
    estimate,
    1 << 127,
  )
  product_is_bounded(product * (1 << 161) - time.elapsed * estimate, 11 << 159, unit, unit)
  product_is_bounded(
    estimate * unit * time.widening - exact,
    max_error * unit * time.widening,
    time.x,
    magnitude(time.x),
  )
  product_is_bounded(magnitude(time.x) * time.widening, 1 << 191, unit, unit)
}

proof fn units_grow(power: Int, narrowing: Int, extra_bits: Int) {
  require power >= 0, narrowing >= 0, 0 <= extra_bits <= 64
  claim unit_of(power + 1, narrowing, extra_bits)
    == unit_of(power, narrowing, extra_bits) * big.power(2, narrowing)
  claim unit_of(power, narrowing, extra_bits) >= 1 << (64 - extra_bits)

  big.exponents_add(2, 64 + narrowing * power - extra_bits, narrowing)
  big.exponents_add(2, 64 - extra_bits, narrowing * power)
  big.power_of_two_is_shift(64 - extra_bits)
}

proof fn derivative_steps(coefficients: [Fixed], power: Int, x: Int) {
  require 0 <= power < coefficients.size - 1

  spec product =
    derivative(coefficients, power, x) - coefficient(coefficients, power + 1) * (power + 1)

  claim magnitude(product * (1 << 192) - derivative(coefficients, power + 1, x) * x)
    <= (power + 2) * (1 << 192)

  spec rest = horner(coefficients, power + 2, x)
  product_is_bounded(
    rounded_product(rest, x) * (1 << 192) - rest * x,
    1 << 192,
    power + 1,
    power + 1,
  )
}

// Says that a fraction is more than `margin` from 0 and from 1, in floats.
spec fn is_clear(fraction: u64, margin: F64) -> Bool {
  middle = F64(Int(fraction >> dropped_bits)) / F64(notches_in_one)
  middle - margin > 0.0 and middle + margin < 1.0
}

// However the floats round, that leaves it over half as far.
proof fn is_clear_of_ends(fraction: u64, notches: Int) {
  require min_margin <= notches <= notches_in_one / 2
  require is_clear(fraction, F64(notches) / F64(notches_in_one))

  spec kept = Int(fraction >> dropped_bits)

  claim 5 * kept > 3 * notches and 5 * (notches_in_one - kept) > 3 * notches
}

proof fn flips_or_keeps(bits: u64, sign: Int) {
  require -1 <= sign <= 0
  claim bits ^ u64.wrap(sign) == if sign == 0 { bits } else { u64.max_value() - bits }
}
