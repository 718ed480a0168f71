// Bounds on a polynomial's finite differences, which say how far it can be stepped.
//
// The names and units are those of polynomial.stet. The differences are of the values that Horner's
// rule gives, so the bounds cover its rounding.

import ./curve { multiply_add_up, one }
import ./fixed { Fixed, Fraction }
import ./polynomial { horner, magnitude, product_is_bounded }

const max_order = 4
pub type Order = Int where 0 <= it <= max_order

// Returns a bound on the differences of this order, between points that are `step` apart and within
// `far` of 0. It's none if that doesn't fit.
pub fn max_difference(
  coefficients: [Fixed],
  order: Order,
  far: Fraction,
  step: Fraction,
) -> Fixed? {
  spec grid = Grid { far: far.units(), step: step.units() }

  claim never panics
  claim terminates
  claim if result is some(most) {
    most.units() >= 0 and is_bound(coefficients, 0, grid, order, most.units())
  }

  zero = Fixed { whole: 0 }
  var most = [zero; max_order + 1]
  prove every k in 0..max_order + 1 { is_bound(coefficients, coefficients.size, grid, k, 0) }

  for power, coefficient in reverse coefficients {
    invariant every k in 0..order + 1 {
      most[k].units() >= 0 and is_bound(coefficients, power, grid, k, most[k].units())
    }

    for k in reverse 1..order + 1 {
      invariant every j in 0..order + 1 {
        most[j].units() >= 0
          and is_bound(
            coefficients,
            if j >= k { power } else { power + 1 },
            grid,
            j,
            most[j].units(),
          )
      }

      next = try next_bound(most[k], most[k - 1], k, far, step)
      proof bound_carries_on(coefficients, power, grid, k, Step {
        same: most[k].units(),
        lower: most[k - 1].units(),
        next: next.units(),
      })

      most[k] = next
    }

    next = try multiply_add_up(most[0], far, max(coefficient, try zero.checked_sub(coefficient)))
    proof bound_carries_on(coefficients, power, grid, 0, Step {
      same: most[0].units(),
      lower: 0,
      next: next.units(),
    })

    most[0] = next
  }

  most[order]
}

// A difference of `x * f(x)` is x times that of f, plus `order` steps times the next lower one.
inline fn next_bound(
  same: Fixed,
  lower: Fixed,
  order: Order,
  far: Fraction,
  step: Fraction,
) -> Fixed? {
  proved require same.units() >= 0, lower.units() >= 0
  claim never panics
  claim if result is some(next) {
    next.units() >= 0
      and (next.units() - (1 << order)) * one()
        >= same.units() * far.units() + order * lower.units() * step.units()
  }

  each = try multiply_add_up(lower, step, Fixed { whole: 0 })
  var sum = try multiply_add_up(same, far, Fixed { whole: 0, low: u64(1) << order })
  for i in 0..order {
    invariant (sum.units() - (1 << order)) * one()
      >= same.units() * far.units() + i * lower.units() * step.units()

    sum = try sum.checked_add(each)
  }

  sum
}

pub spec data Grid { far: Int, step: Int }

pub spec data Point { x: Int }

pub spec fn difference(coefficients: [Fixed], power: Int, order: Int, x: Int, step: Int) -> Int {
  decreases order

  if order <= 0 { return horner(coefficients, power, x) }
  difference(coefficients, power, order - 1, x + step, step)
    - difference(coefficients, power, order - 1, x, step)
}

pub spec fn is_bound(coefficients: [Fixed], power: Int, grid: Grid, order: Int, most: Int) -> Bool {
  opaque

  every point: Point { is_bound_at(coefficients, power, grid, order, most, point) }
}

pub spec fn is_bound_at(
  coefficients: [Fixed],
  power: Int,
  grid: Grid,
  order: Int,
  most: Int,
  point: Point,
) -> Bool {
  point.x < -grid.far
    or point.x + order * grid.step > grid.far
    or magnitude(difference(coefficients, power, order, point.x, grid.step)) <= most
}

// What rounding adds to a difference in one step of Horner's rule, times 2^192.
spec fn rounding(coefficients: [Fixed], power: Int, order: Int, x: Int, step: Int) -> Int {
  require 0 <= power < coefficients.size

  constant = if order == 0 { coefficients[power].units() } else { 0 }
  (difference(coefficients, power, order, x, step) - constant) * one()
    - x * difference(coefficients, power + 1, order, x, step)
    - order * step * difference(coefficients, power + 1, order - 1, x + step, step)
}

proof fn rounding_doubles(coefficients: [Fixed], power: Int, order: Int, x: Int, step: Int) {
  require 0 <= power < coefficients.size, 0 <= order <= max_order
  decreases order
  claim magnitude(rounding(coefficients, power, order, x, step)) <= (1 << order) * one()

  if order > 0 {
    rounding_doubles(coefficients, power, order - 1, x, step)
    rounding_doubles(coefficients, power, order - 1, x + step, step)
    prove rounding(coefficients, power, order, x, step)
      == rounding(coefficients, power, order - 1, x + step, step)
        - rounding(coefficients, power, order - 1, x, step)
  }
}

// The bounds of one order and the next lower, and the bound of that order a power further down.
spec data Step { same: Int, lower: Int, next: Int }

proof fn bound_carries_on(coefficients: [Fixed], power: Int, grid: Grid, order: Int, step: Step) {
  require 0 <= power < coefficients.size, 0 <= order <= max_order, grid.step >= 0
  require is_bound(coefficients, power + 1, grid, order, step.same)
  require order == 0 or is_bound(coefficients, power + 1, grid, order - 1, step.lower)

  spec constant = if order == 0 { magnitude(coefficients[power].units()) } else { 0 }

  require (step.next - constant - (1 << order)) * one()
    >= step.same * grid.far + order * step.lower * grid.step

  claim is_bound(coefficients, power, grid, order, step.next)

  prove every point: Point {
    is_bound_at(coefficients, power, grid, order, step.next, point)
  } by {
    spec next = Point { x: point.x + grid.step }
    product_is_bounded(
      difference(coefficients, power + 1, order, point.x, grid.step),
      step.same,
      point.x,
      grid.far,
    )
    rounding_doubles(coefficients, power, order, point.x, grid.step)
    if order > 0 {
      product_is_bounded(
        difference(coefficients, power + 1, order - 1, next.x, grid.step),
        step.lower,
        order * grid.step,
        order * grid.step,
      )
    }
  }
}
