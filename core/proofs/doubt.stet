// Why the doubt never falls, and grows no faster than `slowing` says. None of this is built.

part of doubt

proof fn is_never_negative(coefficients: [Fixed], power: Int, x: Int) {
  require are_sizes(coefficients), x >= 0
  decreases coefficients.size - power
  claim horner(coefficients, power, x) >= 0 and horner_slope(coefficients, power, x) >= 0

  if 0 <= power < coefficients.size { is_never_negative(coefficients, power + 1, x) }
}

proof fn rises_with_x(coefficients: [Fixed], power: Int, x: Int, larger: Int) {
  require are_sizes(coefficients), 0 <= x <= larger
  decreases coefficients.size - power
  claim 0 <= horner(coefficients, power, x) <= horner(coefficients, power, larger)

  if 0 <= power < coefficients.size {
    rises_with_x(coefficients, power + 1, x, larger)
    products_keep_order(
      horner(coefficients, power + 1, x),
      x,
      horner(coefficients, power + 1, larger),
      larger,
    )
  }
}

proof fn products_keep_order(value: Int, x: Int, other_value: Int, other_x: Int) {
  require x >= 0, other_x >= 0, value * x <= other_value * other_x
  claim rounded_product(value, x) <= rounded_product(other_value, other_x)
}

pub proof fn Doubt.never_falls(self, near: Int, far: Int) {
  require 0 <= near <= far
  claim 0 <= @turns(near) <= @turns(far) and if @sees(far) { @sees(near) }

  rises_with_x(@coefficients, 0, @x_of(near), @x_of(far))
}

// Says that the doubt changes by at most `pace` turns per reach, within `spread` of `center`.
pub spec fn Doubt.grows_at_most(self, center: Int, spread: Int, pace: Int) -> Bool {
  opaque

  pace >= 0
    and (@coefficients.size == 1 or any bend: DoubtBend { @has_pace(center, spread, pace, bend) })
}

// The most that the doubt's slope changes out to `far`, both in terms of the horizon.
spec data DoubtBend { far: Int, change: Int }

spec fn Doubt.has_pace(self, center: Int, spread: Int, pace: Int, bend: DoubtBend) -> Bool {
  steepest = horner_slope(@coefficients, 0, @x_of(center)) + bend.change
  center >= 0
    and @x_of(center) + @x_of(spread) + 1 <= bend.far <= one()
    and bends_at_most(@coefficients, bend.far, @x_of(spread) + 1, bend.change)
    and 0 <= bend.change <= steepest <= one()
    and steepest * Int(@stretch) <= pace * (1 << 64)
}

proof fn Doubt.bend_limits_growth(self, center: Int, spread: Int, pace: Int, bend: DoubtBend) {
  require pace >= 0, @has_pace(center, spread, pace, bend)
  claim @grows_at_most(center, spread, pace)
}

pub proof fn Doubt.zero_never_grows(self, center: Int, spread: Int) {
  require @is_zero()
  claim @grows_at_most(center, spread, 0)
}

// The 2^60 units are for rounding.
pub proof fn Doubt.growth_is_bounded(
  self,
  center: Int,
  spread: Int,
  pace: Int,
  from: Int,
  to: Int,
) {
  require @grows_at_most(center, spread, pace), center - spread <= from <= to <= center + spread

  spec growth = magnitude(@turns(to) - @turns(from))

  claim pace >= 0 and (growth - (1 << 60)) * one() <= pace * (to - from)

  prove every bend: DoubtBend {
    if @has_pace(center, spread, pace, bend) { (growth - (1 << 60)) * one() <= pace * (to - from) }
  } by {
    @bend_bounds_growth(
      Near { x: center, spread, from, to, far: bend.far, change: bend.change },
      pace,
    )
  }
}

proof fn Doubt.bend_bounds_growth(self, near: Near, pace: Int) {
  require @has_pace(near.x, near.spread, pace, DoubtBend { far: near.far, change: near.change })
  require near.x - near.spread <= near.from <= near.to <= near.x + near.spread
  claim (magnitude(@turns(near.to) - @turns(near.from)) - (1 << 60)) * one()
    <= pace * (near.to - near.from)

  spec stretched = Near {
    ..near,
    x: @x_of(near.x),
    spread: @x_of(near.spread) + 1,
    from: @x_of(near.from),
    to: @x_of(near.to),
  }

  follows_tangent(@coefficients, stretched)

  spec slope = horner_slope(@coefficients, 0, stretched.x)
  spec length = stretched.to - stretched.from
  product_is_bounded(0, slope, 0, length)
  stretch_cancels(slope + near.change, pace, length - 1, near.to - near.from, Int(@stretch))
}

// Stretching one factor of a product does as much as stretching the other.
proof fn stretch_cancels(a: Int, stretched_a: Int, stretched_b: Int, b: Int, stretch: Int) {
  require a >= 0, b >= 0
  require a * stretch <= stretched_a * (1 << 64), stretched_b * (1 << 64) <= b * stretch
  claim a * stretched_b <= stretched_a * b

  prove a * stretched_b * (1 << 64) <= a * b * stretch
}
