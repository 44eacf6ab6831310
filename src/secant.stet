// The secant method, for finding how far to turn a knob. An error is the logarithm of a measure
// over its goal, since that's nearly a straight line in each knob.
//
// Two loops take these steps. Making them one would change the dots that m or b chooses:
// - `Lock.nearest_by`, for m, looks for one turn of the draft that it was given. It carries on from
//   every guess, even a worse one, and stops at the first that doesn't fit.
// - `reshape.toward`, for b, may have far to go, so each turn builds on the last that helped. After
//   one that doesn't help or doesn't fit, it tries a shorter one.

// `slope` is how fast the error rises with the knob. The first guess is right for an area, which
// goes with the square of a length.
pub data Secant { longest_turn: F64, slope: F64 = 2.0 }

// The turn that should take this error away.
pub fn Secant.turn_for(self, error: F64) -> F64 {
  (-error / @slope).clamp(-@longest_turn, @longest_turn)
}
