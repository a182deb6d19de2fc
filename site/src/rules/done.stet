// The boils that she has ticked off.
import ./batch { Batch }
import ./boils { Boil }
import ./pan { Pan }
import ./recipe { Amount }

// `pan` is the one that she had when she ticked it.
pub data DoneBoil { boil: Boil, pan: Pan }

// What the plan that she last ticked from was made of, and how many boils were done before its
// first.
pub data Basis { batch: Batch, done_before: Amount }

// Their shares of the heap, as she weighed it.
pub fn fruit_in(done: [DoneBoil]) -> Amount { done.sum(it => it.boil.fruit) }

pub fn base_in(done: [DoneBoil]) -> Amount { done.sum(it => it.boil.ingredients.base) }

pub fn sugar_in(done: [DoneBoil]) -> Amount { done.sum(it => it.boil.ingredients.sugar) }
