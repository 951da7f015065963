// What the cook has said about the label of a ready-made thing.

import json { Json }
import ./foods { Food }

// A yes keeps the foods that its question named, since her diet may change.
pub type Label = no | yes(List<Food>)

pub Label is Json

pub fn Label.rules_out(self, avoided: [Food]) -> Bool {
  self is :yes(named) and avoided.all(food => named.has(food))
}

pub fn Label.new(has_it: Bool, named: [Food]) -> Label {
  // A yes covers the foods that were named, and no others.
  claim every food: Food { result.rules_out([food]) == (has_it and named.has(food)) }

  if has_it { :yes(named) } else { :no }
}

// A no stands, whatever she avoids.
pub fn Label.stands_for(self, avoided: [Food]) -> Bool { self == :no or @rules_out(avoided) }
