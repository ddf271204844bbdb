// The three curves that a shoreline may follow.
//
// Time is measured as progress through a transect's record, from 0 at its first vintage to 1 at its
// last, and on from there. That keeps the fits well conditioned, whatever the calendar years are.
import extra/dual { Elementary }

// These are in order of parameter count.
pub table Model | parameter_count: Size {
  linear        | 2
  accelerating  | 3
  saturating    | 3
}

// What a fit turned out to be. The linear model's is always a line, and the accelerating model's is
// always a curve. The saturating model's may be a curve, or either of the limits that it tends to.
pub type Shape =
  | line   // the bend is held at 0
  | jump   // the bend is held so sharp that the shore is already level at the second vintage
  | curve  // the bend is fitted

// Every model is a curve from `end - change` to `end`, and is a straight line if `bend` is 0. The
// linear model ignores `bend`. T is F64, or a dual number when derivatives are wanted.
//
// Curves are measured back from their end, because a saturating one may start very far away if its
// first vintage is vague. Its later positions would be lost in rounding if they were added to that.
pub data Parameters<T: Float> { end: T, change: T, bend: T }

pub Parameters is vector

// Below this bend, the saturating formulas are close to 0 / 0, so their series are used instead.
const series_limit = 1e-5

// The share of the whole change that a saturating shoreline has yet to make. Its bend is the length
// of the record over the time in which the rate falls by a factor of e.
fn share_left<T: Elementary>(bend: T, progress: F64) -> T {
  time_left = 1.0 - progress
  if bend.real().abs() >= series_limit {
    return (bend * -progress).exp() * (bend * -time_left).expm1() / (-bend).expm1()
  }

  time_left - bend * (progress * time_left / 2.0) * (bend * ((1.0 - 2.0 * progress) / 6.0) + 1.0)
}

// The same share after the last vintage, rearranged so that a sharp bend doesn't overflow. A branch
// for this in `share_left` would slow every fit by a tenth.
fn later_share_left<T: Elementary>(bend: T, progress: F64) -> T {
  if bend.real().abs() < series_limit { return share_left(bend, progress) }
  -(-bend).exp() * (bend * (1.0 - progress)).expm1() / (-bend).expm1()
}

// How fast `share_left` is falling at the end of the record.
fn saturated_final_slope<T: Elementary>(bend: T) -> T {
  if bend.real().abs() < series_limit { return 1.0 - bend / 2.0 + bend * bend / 12.0 }
  -bend * (-bend).exp() / (-bend).expm1()
}

pub fn Model.position<T: Elementary>(self, parameters: Parameters<T>, progress: F64) -> T {
  Parameters { end, change, bend } = parameters
  time_left = 1.0 - progress
  match self {
    :linear => end - change * time_left
    :accelerating => end - change * time_left - bend * (progress * time_left)
    :saturating => end - change * share_left(bend, progress)
  }
}

// The position at a progress of 1 or more.
pub fn Model.later_position<T: Elementary>(self, parameters: Parameters<T>, progress: F64) -> T {
  match self {
    :linear | :accelerating => @position(parameters, progress)
    :saturating => parameters.end - parameters.change * later_share_left(parameters.bend, progress)
  }
}

// The derivative of the position with respect to progress, at the last vintage.
pub fn Model.final_slope<T: Elementary>(self, parameters: Parameters<T>) -> T {
  match self {
    :linear => parameters.change
    :accelerating => parameters.change + parameters.bend
    :saturating => parameters.change * saturated_final_slope(parameters.bend)
  }
}

// The second derivative, at the last vintage.
pub fn Model.final_curvature<T: Elementary>(self, parameters: Parameters<T>) -> T {
  match self {
    :linear => T(0.0)
    :accelerating => parameters.bend * 2.0
    :saturating => -parameters.bend * @final_slope(parameters)
  }
}
