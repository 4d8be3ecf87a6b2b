// What the keeper chooses at the landing places.
must not panic

import json { Json }
import ./rigging { Rigging }
import ./route { LandingPlace }

// A halt has the ropes that have been given out there, which can change until it takes off.
pub type Choice = open | flew_on | halted(Rigging) | took_off(Rigging)

pub Choice is Json

const place_count = 3

claim LandingPlace.all.size == place_count

// In the order of `LandingPlace.all`.
pub type Choices = [Choice; place_count]

pub const undecided: Choices = [:open, :open, :open]
pub const nonstop: Choices = [:flew_on, :flew_on, :flew_on]

pub fn Choice.is_settled(self) -> Bool { self is :flew_on | :took_off(_) }

pub fn Choice.ropes(self) -> Rigging? {
  if self is :halted(ropes) | :took_off(ropes) { ropes } else { none }
}

pub spec fn keeps_settled(before: Choices, after: Choices) -> Bool {
  every i in 0..place_count { not before[i].is_settled() or after[i] == before[i] }
}
