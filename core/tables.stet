// A cubic's table of differences, in exact numbers that never wrap. None of this is built.

import ./polynomial { magnitude, product_is_bounded }

pub spec data Table { value: Int, first: Int, second: Int, third: Int }

// The table of the cubic through four evenly spaced values.
pub spec fn Table.through(a: Int, b: Int, c: Int, d: Int) -> Table {
  Table { value: a, first: b - a, second: c - 2 * b + a, third: d - 3 * c + 3 * b - a }
}

pub spec fn Table.entry(self, order: Int) -> Int {
  match order {
    0 => @value
    1 => @first
    2 => @second
    else => @third
  }
}

pub spec fn Table.next(self) -> Table {
  Table { value: @value + @first, first: @first + @second, second: @second + @third, third: @third }
}

pub spec fn Table.after(self, steps: Int) -> Table {
  decreases steps

  if steps <= 0 { self } else { @after(steps - 1).next() }
}

pub spec fn fourth_power(number: Int) -> Int { number * number * number * number }

spec fn table_at(values: [Int], at: Int) -> Table {
  require 0 <= at < values.size - 3

  Table.through(values[at], values[at + 1], values[at + 2], values[at + 3])
}

pub spec fn fourth_difference(values: [Int], at: Int) -> Int {
  require 0 <= at < values.size - 4

  table_at(values, at + 1).third - table_at(values, at).third
}

// Some values, and a bound on their fourth differences.
pub spec data Smooth { values: List<Int>, fourth: Int }

pub spec fn Smooth.is_valid(self) -> Bool {
  @fourth >= 0
    and every at in 0..@values.size - 4 { magnitude(fourth_difference(@values, at)) <= @fourth }
}

pub proof fn Table.starts_with_its_values(self) {
  claim @after(1) == @next() and @after(2) == @next().next() and @after(3) == @next().next().next()
}

// The cubic through the first four values strays by at most steps^4 / 24 fourth differences.
pub proof fn Table.follows(self, smooth: Smooth, steps: Int) {
  require smooth.is_valid(), 3 <= steps < smooth.values.size
  require self
    == Table.through(smooth.values[0], smooth.values[1], smooth.values[2], smooth.values[3])
  claim 24 * magnitude(@after(steps).value - smooth.values[steps])
    <= smooth.fourth * fourth_power(steps)

  spec at = steps - 3
  errors_grow(smooth, at)
  prove @after(steps) == @after(at).next().next().next()
}

proof fn errors_grow(smooth: Smooth, at: Int) {
  require smooth.is_valid(), 0 <= at < smooth.values.size - 3
  decreases at

  spec stepped = table_at(smooth.values, 0).after(at)
  spec exact = table_at(smooth.values, at)

  claim magnitude(stepped.third - exact.third) <= smooth.fourth * at
  claim 2 * magnitude(stepped.second - exact.second) <= smooth.fourth * at * at
  claim 6 * magnitude(stepped.first - exact.first) <= smooth.fourth * at * at * at
  claim 24 * magnitude(stepped.value - exact.value) <= smooth.fourth * fourth_power(at)

  if at > 0 { errors_grow(smooth, at - 1) }
}

pub proof fn fourth_powers_rise(smaller: Int, larger: Int) {
  require 0 <= smaller <= larger
  claim 0 <= fourth_power(smaller) <= fourth_power(larger)

  product_is_bounded(smaller, larger, smaller, larger)
}

// Six times the value after n steps.
spec fn Table.formula(self, n: Int) -> Int {
  6 * @value + 6 * n * @first + 3 * n * (n - 1) * @second + n * (n - 1) * (n - 2) * @third
}

proof fn Table.has_formula(self, n: Int) {
  require n >= 0
  decreases n
  claim @after(n).third == @third and @after(n).second == @second + n * @third
  claim 2 * @after(n).first == 2 * @first + 2 * n * @second + n * (n - 1) * @third
  claim 6 * @after(n).value == @formula(n)

  if n > 0 { @has_formula(n - 1) }
}

// The table of every 16th value, from number `lane` on.
pub spec fn Table.of_lane(self, lane: Int) -> Table {
  Table.through(
    @after(lane).value,
    @after(lane + 16).value,
    @after(lane + 32).value,
    @after(lane + 48).value,
  )
}

pub proof fn Table.lane_is_the_same_cubic(self, lane: Int, row: Int) {
  require lane >= 0, row >= 0
  claim @of_lane(lane).after(row).value == @after(16 * row + lane).value

  @has_formula(lane)
  @has_formula(lane + 16)
  @has_formula(lane + 32)
  @has_formula(lane + 48)
  @has_formula(16 * row + lane)
  spec sixfold =
    Table.through(@formula(lane), @formula(lane + 16), @formula(lane + 32), @formula(lane + 48))
  spec of_lane = @of_lane(lane)
  of_lane.has_formula(row)
  prove sixfold.formula(row) == 6 * @formula(16 * row + lane)
  prove of_lane.times(6).formula(row) == 6 * of_lane.formula(row)
}

pub spec fn Table.times(self, factor: Int) -> Table {
  Table {
    value: @value * factor,
    first: @first * factor,
    second: @second * factor,
    third: @third * factor,
  }
}

pub spec fn Table.minus(self, other: Table) -> Table {
  Table {
    value: @value - other.value,
    first: @first - other.first,
    second: @second - other.second,
    third: @third - other.third,
  }
}

// A table of phases in units of 2^-128, less one of their positions, in a unit that suits both.
pub spec fn rounding_of(phases: Table, positions: Table, turn: Int) -> Table {
  phases.times(turn).minus(positions.times(1 << 128))
}

// Says that each of the first four values is from 0 to 1.5 positions.
pub spec fn Table.is_rounding(self) -> Bool {
  most = 3 << 127
  magnitude(@value) <= most
    and magnitude(@first) <= most
    and magnitude(@second) <= 2 * most
    and magnitude(@third) <= 4 * most
}

// Within 256 steps, that rounding grows to less than 2^25 positions.
pub proof fn rounding_grows(phases: Table, positions: Table, turn: Int, steps: Int) {
  require 0 <= steps <= 256, rounding_of(phases, positions, turn).is_rounding()
  claim magnitude(phases.after(steps).value * turn - positions.after(steps).value * (1 << 128))
    <= 1 << (128 + 25)

  spec rounding = rounding_of(phases, positions, turn)
  rounding_is_stepped(phases, positions, turn, steps)
  rounding.has_formula(steps)
  product_is_bounded(steps, 256, rounding.first, 3 << 127)
  product_is_bounded(steps * (steps - 1), 1 << 16, rounding.second, 3 << 128)
  product_is_bounded(steps * (steps - 1) * (steps - 2), 1 << 24, rounding.third, 3 << 129)
}

proof fn rounding_is_stepped(phases: Table, positions: Table, turn: Int, steps: Int) {
  decreases steps
  claim rounding_of(phases, positions, turn).after(steps)
    == rounding_of(phases.after(steps), positions.after(steps), turn)

  if steps > 0 { rounding_is_stepped(phases, positions, turn, steps - 1) }
}
