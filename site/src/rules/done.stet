// The boils that she has ticked off.
import json { Json }
import ./batch { Batch }
import ./boils { Boil }
import ./cupboard { Supplies }
import ./pan { Pan }
import ./recipe { Amount }

// `pan` is the one that she had when she ticked it.
pub data DoneBoil { boil: Boil, pan: Pan }

// What the plan that she last ticked from was made of, and how many boils were done before its
// first. `cupboard` is what she had at that tick, with the plan's done boils put back. She may have
// changed it since the plan was made, and stayed on the plan.
pub data Basis { batch: Batch, done_before: Amount, cupboard: Supplies? = none }

pub Basis is Json { cupboard as "stock" }

// A save from before ticks kept her cupboard has none. That version of the page let her stay on a
// plan only with the cupboard that it was made from.
pub fn Basis.cupboard_at_tick(self) -> Supplies { @cupboard else @batch.cupboard() }

// Their shares of the heap, as she weighed it.
pub fn fruit_in(done: [DoneBoil]) -> Amount { done.sum(it => it.boil.fruit) }

pub fn base_in(done: [DoneBoil]) -> Amount { done.sum(it => it.boil.ingredients.base) }

pub fn sugar_in(done: [DoneBoil]) -> Amount { done.sum(it => it.boil.ingredients.sugar) }
