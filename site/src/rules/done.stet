// The boils that she has ticked off.
import ./boils { Boil }
import ./pan { Pan }
import ./recipe { Amount }

// `pan` is the one that she had when she ticked it.
pub data DoneBoil { boil: Boil, pan: Pan }

// Their shares of the heap, as she weighed it.
pub fn fruit_in(done: [DoneBoil]) -> Amount { done.sum(it => it.boil.fruit) }

pub fn base_in(done: [DoneBoil]) -> Amount { done.sum(it => it.boil.ingredients.base) }
