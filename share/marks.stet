import json { Json }
import ./climb { Weights }
import ./ladder { Ladder }

// What a weigher can put down for a learner's day. A day is `blank` until it's recorded, and again
// if a record that was made by mistake is cleared.
pub type Mark = weighed(Weights) | absent | blank

pub Mark is Json

pub fn Mark.weights(self) -> Weights? {
  if self is :weighed(weights) { weights } else { none }
}

// Whether this mark's time, if it has one, is within the ladder's full day.
pub fn Mark.fits(self, ladder: Ladder) -> Bool {
  claim result != (self is :weighed(weights) and weights.minutes > ladder.full_day)

  weights = @weights() else return true
  weights.minutes <= ladder.full_day
}
