import json { Json }
import ./climb { Weights }

// What a weigher can put down for a learner's day. A day is `blank` until it's recorded, and again
// if a record that was made by mistake is cleared.
pub type Mark = weighed(Weights) | absent | blank

pub Mark is Json

pub fn Mark.weights(self) -> Weights? {
  if self is :weighed(weights) { weights } else { none }
}
