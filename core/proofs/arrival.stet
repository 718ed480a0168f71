// Why the ends of an uncertainty, or the tangent, settle every time within it. None of this is
// built.

part of model

spec fn accelerates_at_most(coefficients: [Fixed], scale: Scale, most: Int) -> Bool {
  bends_at_most(coefficients, curve.one() - 1, of_reach(1 << 128, scale), most * (1 << 128))
}

// The most that the phase's slope changes within an uncertainty that goes no further out than
// `far`, and the fastest that the doubt changes there.
spec data PhaseBend { far: Int, change: Int, pace: Int }

spec fn Model.has_bend(self, center: Int, spread: Int, bend: PhaseBend) -> Bool {
  spread >= 0
    and magnitude(of_reach(center, @scale)) + of_reach(spread, @scale) <= bend.far <= curve.one()
    and bends_at_most(@coefficients, bend.far, of_reach(spread, @scale), bend.change)
    and @doubt.grows_at_most(@distance(center), of_reach(spread, @scale), bend.pace)
}

// Says that the slope never falls below the doubt's within `spread` of `center`.
spec fn Model.rises(self, center: Int, spread: Int) -> Bool {
  opaque

  any bend: PhaseBend {
    @has_bend(center, spread, bend) and bend.change + bend.pace <= @slope(center)
  }
}

proof fn Model.rises_with_its_tangent(self, center: Int, spread: Int, bend: PhaseBend) {
  require @has_bend(center, spread, bend), bend.change + bend.pace <= @slope(center)
  claim @rises(center, spread)
}

// The 2^60 units are for rounding.
proof fn Model.rise_is_bounded(
  self,
  center: Int,
  spread: Int,
  bend: PhaseBend,
  from: Int,
  to: Int,
) {
  require @has_bend(center, spread, bend), center - spread <= from <= to <= center + spread

  spec rise = @phase(to) - @phase(from)
  spec length = of_reach(to, @scale) - of_reach(from, @scale)

  claim length >= 0
  claim (rise + (1 << 60)) * curve.one() >= (@slope(center) - bend.change) * length
  claim (rise - (1 << 60)) * curve.one() <= (@slope(center) + bend.change) * length

  spec near = Near {
    x: of_reach(center, @scale),
    spread: of_reach(spread, @scale),
    from: of_reach(from, @scale),
    to: of_reach(to, @scale),
    far: bend.far,
    change: bend.change,
  }

  follows_tangent(@coefficients, near)
}

// Says that the phase gains at least as much as the doubt changes, but for rounding.
spec fn Model.outruns_doubt(self, from: Int, to: Int) -> Bool {
  @phase(to) - @phase(from) >= magnitude(@doubt_units(to) - @doubt_units(from)) - (1 << 61)
}

proof fn Model.never_falls(self, center: Int, spread: Int, from: Int, to: Int) {
  require @rises(center, spread), center - spread <= from <= to <= center + spread
  claim @outruns_doubt(from, to)

  prove every bend: PhaseBend {
    if @has_bend(center, spread, bend) and bend.change + bend.pace <= @slope(center) {
      @outruns_doubt(from, to)
    }
  } by {
    @rise_is_bounded(center, spread, bend, from, to)
    @doubt_keeps_pace(center, spread, bend.pace, from, to)
    spec length = of_reach(to, @scale) - of_reach(from, @scale)
    product_is_bounded(bend.pace, @slope(center) - bend.change, length, length)
  }
}

proof fn Model.doubt_keeps_pace(self, center: Int, spread: Int, pace: Int, from: Int, to: Int) {
  require @doubt.grows_at_most(@distance(center), of_reach(spread, @scale), pace)
  require center - spread <= from <= to <= center + spread

  spec length = of_reach(to, @scale) - of_reach(from, @scale)

  claim pace >= 0
  claim (magnitude(@doubt_units(to) - @doubt_units(from)) - (1 << 60)) * curve.one()
    <= pace * length

  spec near = min(@distance(from), @distance(to))
  spec far = max(@distance(from), @distance(to))
  @doubt.growth_is_bounded(@distance(center), of_reach(spread, @scale), pace, near, far)
}

proof fn Model.stays_between_ends(self, range: TurnRange, center: Int, spread: Int, time: Int) {
  require @is_range(range, center, spread), magnitude(time - center) <= spread
  claim @is_within(range, time)

  @never_falls(center, spread, center - spread, time)
  @never_falls(center, spread, time, center + spread)
  @doubt.never_falls(@distance(time), max(@distance(center - spread), @distance(center + spread)))
}

proof fn Model.range_holds_throughout(self, range: TurnRange, center: Int, spread: Int) {
  require @is_range(range, center, spread), spread >= 0
  claim range.lowest <= turn_number(@phase(center)) <= range.highest
  claim every time: Seconds {
    if magnitude(@since_epoch(time) - center) <= spread { @is_within(range, @since_epoch(time)) }
  }

  @stays_between_ends(range, center, spread, center)
  @doubt.never_falls(0, @distance(center))  // So the doubt isn't negative.
}

// What `range_by_tangent` works out.
spec data Tangent { slope: Int, change: Int, ticks: Int, least: Int, most: Int }

spec fn Model.has_tangent(self, center: Int, spread: Int, tangent: Tangent) -> Bool {
  @doubt.is_zero()
    and @covers(center - spread)
    and @covers(center + spread)
    and tangent.slope == @slope(center).floor_div(1 << 128)
    and 0 <= tangent.change <= tangent.slope
    and 0 <= in_units(tangent.ticks) <= spread <= in_units(tangent.ticks + 1)
    and @max_acceleration is some(most)
    and most * (tangent.ticks + 1) <= (tangent.change - 1) * (1 << tick_bits)
    and (tangent.slope - tangent.change) * tangent.ticks >= tangent.least * (1 << @scale)
    and (tangent.slope + tangent.change + 1) * (tangent.ticks + 1)
      <= (tangent.most - 1) * (1 << @scale)
}

spec fn in_units(ticks: Int) -> Int { ticks * (1 << (128 - tick_bits)) }

spec fn Tangent.bend(self) -> PhaseBend {
  PhaseBend { far: curve.one() - 1, change: @change * (1 << 128), pace: 0 }
}

proof fn Model.tangent_has_bend(self, center: Int, spread: Int, tangent: Tangent) {
  require @has_tangent(center, spread, tangent)
  claim @has_bend(center, spread, tangent.bend())

  spec most = @max_acceleration else 0
  spec each_second = of_reach(2 * curve.bounds(@coefficients, 0, curve.one() - 1).curve, @scale)
  product_is_bounded(each_second, most * curve.one(), spread, in_units(tangent.ticks + 1))
  @is_short_of_one(center - spread)
  @is_short_of_one(center + spread)

  // The tangent is only used for a model with no uncertainties.
  @doubt.zero_never_grows(@distance(center), of_reach(spread, @scale))
}

proof fn Model.is_short_of_one(self, elapsed: Int) {
  require @covers(elapsed)
  claim magnitude(of_reach(elapsed, @scale)) < curve.one()
}

// Says how far the phase moves in one half of the uncertainty, which starts at `from`.
proof fn Model.tangent_bounds_half(self, center: Int, spread: Int, tangent: Tangent, from: Int) {
  require @has_tangent(center, spread, tangent), center - spread <= from <= center

  spec rise = @phase(from + spread) - @phase(from)

  claim in_units(tangent.least) - (1 << 60) <= rise <= in_units(tangent.most - 1) + (1 << 60)

  @tangent_has_bend(center, spread, tangent)
  @rise_is_bounded(center, spread, tangent.bend(), from, from + spread)
  spec most = @slope(center) + tangent.bend().change
  spec least = @slope(center) - tangent.bend().change
  product_is_bounded(
    most,
    (tangent.slope + tangent.change + 1) * (1 << 128),
    spread,
    in_units(tangent.ticks + 1),
  )
  product_is_bounded(
    (tangent.slope - tangent.change) * (1 << 128),
    least,
    in_units(tangent.ticks),
    spread,
  )
  divides_by_reach(most * spread, in_units(tangent.most - 1), @scale)
  divides_by_reach(least * spread, in_units(tangent.least), @scale)
}

proof fn divides_by_reach(product: Int, turns: Int, scale: Scale) {
  spec limit = turns * (1 << scale) * (1 << 128)

  claim if product <= limit { of_reach(product, scale) <= turns * curve.one() }
  claim if product >= limit { of_reach(product, scale) >= turns * curve.one() }
}

spec fn Model.has_sure_ends(self, center: Int, spread: Int) -> Bool {
  @has_ends(center, spread)
    and @doubt_units(center - spread) == 0
    and @doubt_units(center + spread) == 0
}

proof fn Model.tangent_bounds_ends(self, center: Int, spread: Int, tangent: Tangent) {
  require @has_tangent(center, spread, tangent)

  spec before = @phase(center) - @phase(center - spread) + (1 << 64)
  spec after = @phase(center + spread) - @phase(center) + (1 << 64)

  claim @rises(center, spread) and @has_sure_ends(center, spread)
  claim in_units(tangent.least) <= before <= in_units(tangent.most)
  claim in_units(tangent.least) <= after <= in_units(tangent.most)

  @tangent_has_bend(center, spread, tangent)
  @tangent_bounds_half(center, spread, tangent, center - spread)  // The half before
  @tangent_bounds_half(center, spread, tangent, center)           // The half after
}
