// Her answers about one kind of fruit. Jam, marmalade and jelly are *branches* of the form, and
// each keeps its own answers, so leaving one erases nothing.
import json { Json }
import ./batch { Harvest }
import ./done { Basis, DoneBoil, base_in, fruit_in }
import ./entries { Entry }
import ./estimates { Adjustments, Estimate, Estimates }
import ./fruits { Fruit, Preserve }
import ./recipe { Amount, Recipe }

// A gram of fruit and the most water that the page offers come to this many milliliters. Any more
// juice is a slip of the finger.
pub const most_juice_per_gram = 4

pub type Weighed = before | after
pub type Cut = fine | thick
pub type Juice = guessed | measured

pub table Peel | percent_left_out: Int {
  whole        | 0
  half         | 50
  clear        | 100
}

pub data JamAnswers { weighed: Weighed? = none, adjustments: Adjustments = Map() }
pub data MarmaladeAnswers { peel: Peel? = none, cut: Cut = :fine, adjustments: Adjustments = Map() }

// `simmered` is the fruit that she says the measured juice came from.
pub data JellyAnswers {
  juice: Juice? = none,
  measured: Text = "",
  simmered: Text = "",
  adjustments: Adjustments = Map(),
}

pub JellyAnswers is Json { removed = ["has_typed_simmered", "suggested"] }

pub data Heap {
  weight: Text = "",
  preserve: Preserve? = none,
  jam: JamAnswers = JamAnswers {},
  marmalade: MarmaladeAnswers = MarmaladeAnswers {},
  jelly: JellyAnswers = JellyAnswers {},
  done: List<DoneBoil> = [],
  basis: Basis? = none,
}

pub fn Heap.is_guessed(self) -> Bool { @preserve == :jelly and @jelly.juice == :guessed }

// The estimates for the branch that she's on.
pub fn Heap.estimates(self, fruit: Fruit) -> Estimates? {
  claim if result is some(ratios) {
    every estimate: Estimate { ratios.get(estimate) == setting(self, fruit, estimate) }
  }

  preserve = try @preserve
  adjustments = match preserve {
    :jam => @jam.adjustments
    :marmalade => @marmalade.adjustments
    :jelly => @jelly.adjustments
  }

  Estimates { fruit, preserve, adjustments }
}

// Where she has moved one of a preserve's sliders to, if she has.
pub spec fn slider(heap: Heap, preserve: Preserve, estimate: Estimate) -> Int? {
  match preserve {
    :jam => heap.jam.adjustments.get(estimate)
    :marmalade => heap.marmalade.adjustments.get(estimate)
    :jelly => heap.jelly.adjustments.get(estimate)
  }
}

// Where a slider stands on the branch that she's on. Until she moves the juice's, it gains or loses
// half of what the water's does, and is rounded down to 10 ml.
pub spec fn setting(heap: Heap, fruit: Fruit, estimate: Estimate) -> Int {
  preserve = heap.preserve else return 0
  unmoved = Estimates { fruit, preserve, adjustments: Map() }
  match slider(heap, preserve, estimate) {
    some(moved_to) => on_slider(estimate, moved_to)
    none if estimate == :juice => {
      usual_water = unmoved.usual(:simmering_water)
      water = on_slider(:simmering_water, slider(heap, preserve, :simmering_water) else usual_water)
      juice = if water >= usual_water {
        unmoved.usual(:juice) + (water - usual_water) / 2
      } else {
        unmoved.usual(:juice) - (usual_water - water + 1) / 2
      }

      on_slider(:juice, juice - juice % 10)
    }
    none => unmoved.usual(estimate)
  }
}

spec fn on_slider(estimate: Estimate, amount: Int) -> Int {
  max(estimate.least, min(amount, estimate.most))
}

// A jelly is boiled with no water, and has no slider for it.
pub spec fn is_on_her_sliders(recipe: Recipe, heap: Heap, fruit: Fruit) -> Bool {
  recipe.sugar == setting(heap, fruit, :sugar)
    and recipe.lemon == setting(heap, fruit, :lemon)
    and recipe.percent_boiled_off == setting(heap, fruit, :boiled_off)
    and recipe.water == if heap.preserve == :jelly { 0 } else { setting(heap, fruit, :water) }
}

// The estimates that make a difference, given her answers.
pub fn Heap.estimates_in_play(self) -> List<Estimate> {
  match (@preserve else return []) {
    :jam if @jam.weighed == :after => [:sugar, :water, :lemon, :boiled_off]
    :marmalade if @marmalade.peel != :whole => [:scraps, :peel, :sugar, :water, :lemon, :boiled_off]
    :jam | :marmalade => [:scraps, :sugar, :water, :lemon, :boiled_off]
    :jelly if @jelly.juice == :measured => [:sugar, :lemon, :boiled_off]
    :jelly => [:simmering_water, :juice, :sugar, :lemon, :boiled_off]
  }
}

pub fn Heap.change_adjustments(edit self, change: fn(edit Adjustments)) {
  claim @preserve == :jam or identical(@jam, old @jam)
  claim @preserve == :marmalade or identical(@marmalade, old @marmalade)
  claim @preserve == :jelly or identical(@jelly, old @jelly)

  match (@preserve else return) {
    :jam => change(edit @jam.adjustments)
    :marmalade => change(edit @marmalade.adjustments)
    :jelly => change(edit @jelly.adjustments)
  }
}

// What the heap gives for the pan, or none until its questions are answered.
pub fn Heap.harvest(self, fruit: Fruit) -> Harvest? {
  claim (result is not none) == is_answered(self)
  claim if result is some(harvest) { Entry.fruit.read(@weight) == harvest.weighed }
  claim if result is some(harvest) and @preserve != :jelly { harvest.source == harvest.weighed }
  claim if result is some(harvest) {
    harvest.has_dripped == (@preserve == :jelly and @jelly.juice == :measured)
  }

  claim if result is some(harvest) and harvest.has_dripped {
    Entry.juice.read(@jelly.measured) == harvest.base and @source(harvest.weighed) == harvest.source
  }

  claim if result is some(harvest) and not harvest.has_dripped {
    harvest.base == estimated_base(self, fruit, harvest.weighed)
  }

  claim if result is some(harvest) { harvest.pips == pips_in_muslin(self, fruit, harvest.weighed) }

  // However she slides them, stoning or peeling never gives her more fruit than she weighed.
  claim if result is some(harvest) and @preserve != :jelly { harvest.base <= harvest.weighed }

  weighed = try Entry.fruit.read(@weight)
  ratios = try @estimates(fruit)
  match ratios.preserve {
    :jam => @jam.harvest(weighed, ratios)
    :marmalade => @marmalade.harvest(weighed, ratios)
    :jelly => @jelly_harvest(weighed, ratios)
  }
}

// What's left for the pan after these boils, even if it's too little to boil. It's none until the
// heap's questions are answered, or if the boils can't have come from it.
pub fn Heap.rest_after(self, fruit: Fruit, done: [DoneBoil]) -> Harvest? {
  claim (result is not none) == (is_answered(self) and could_have_given(self, done))
  claim if done.is_empty() { result == @harvest(fruit) }
  claim if result is some(rest) { Entry.fruit.read(@weight) == rest.weighed + fruit_in(done) }
  claim if result is some(rest) {
    rest.has_dripped == (@preserve == :jelly and @jelly.juice == :measured)
  }

  claim if result is some(rest) and rest.has_dripped {
    Entry.juice.read(@jelly.measured) == rest.base + base_in(done)
      and @source(Entry.fruit.read(@weight) else 0) == rest.source + fruit_in(done)
  }

  claim if result is some(rest) and not rest.has_dripped {
    rest.base == estimated_base(self, fruit, rest.weighed)
  }

  claim if result is some(rest) { rest.pips == pips_in_muslin(self, fruit, rest.weighed) }

  whole = try @harvest(fruit)
  if done.is_empty() { return whole }
  weighed = try Amount.of(whole.weighed - fruit_in(done))
  ratios = try @estimates(fruit)
  match ratios.preserve {
    :jam => @jam.harvest(weighed, ratios)
    :marmalade => @marmalade.harvest(weighed, ratios)
    :jelly => {
      source = try Amount.of(whole.source - fruit_in(done))
      base = try Amount.of(whole.base - base_in(done))
      if not whole.has_dripped or (source > 0) != (base > 0) { return none }
      Harvest { weighed, source, base, has_dripped: true }
    }
  }
}

// The boils take no more than she had. A jelly's are from measured juice, which runs out with its
// fruit.
pub spec fn could_have_given(heap: Heap, done: [DoneBoil]) -> Bool {
  if done.is_empty() { return true }
  weighed = Entry.fruit.read(heap.weight) else return false
  if heap.preserve != :jelly { return fruit_in(done) <= weighed }
  simmered = heap.source(weighed) else return false
  measured = Entry.juice.read(heap.jelly.measured) else return false
  (source, juice) = (simmered - fruit_in(done), measured - base_in(done))
  heap.jelly.juice == :measured and ((source > 0 and juice > 0) or (source == 0 and juice == 0))
}

pub spec fn is_answered(heap: Heap) -> Bool {
  weighed = Entry.fruit.read(heap.weight) else return false
  preserve = heap.preserve else return false
  match preserve {
    :jam => heap.jam.weighed is not none
    :marmalade => heap.marmalade.peel is not none
    :jelly if heap.jelly.juice == :measured => could_have_dripped(heap, weighed)
    :jelly => heap.jelly.juice == :guessed
  }
}

// It's no more than its fruit and the most water that the page offers.
spec fn could_have_dripped(heap: Heap, weighed: Amount) -> Bool {
  source = heap.source(weighed) else return false
  juice = Entry.juice.read(heap.jelly.measured) else return false
  juice <= source + source * Estimate.simmering_water.most / 1000
}

spec fn estimated_base(heap: Heap, fruit: Fruit, weighed: Int) -> Int {
  preserve = heap.preserve else return 0
  prepared = weighed - weighed * setting(heap, fruit, :scraps) / 100
  match preserve {
    :jam => if heap.jam.weighed == :after { weighed } else { prepared }
    :marmalade => match heap.marmalade.peel {
      some(:clear) => prepared - weighed * setting(heap, fruit, :peel) / 100
      some(:half) => prepared - weighed * setting(heap, fruit, :peel) / 200
      else => prepared
    }
    :jelly => weighed * setting(heap, fruit, :juice) / 1000
  }
}

// A marmalade's pips and membranes aren't thrown away, but simmered with it in a bag.
pub spec fn pips_in_muslin(heap: Heap, fruit: Fruit, weighed: Int) -> Int {
  if heap.preserve == :marmalade { weighed * setting(heap, fruit, :scraps) / 100 } else { 0 }
}

fn JamAnswers.harvest(self, weighed: Amount, ratios: Estimates) -> Harvest? {
  lost = match try @weighed {
    :before => weighed * ratios.get(:scraps) / 100
    :after => 0
  }

  Harvest { weighed, source: weighed, base: weighed - lost }
}

fn MarmaladeAnswers.harvest(self, weighed: Amount, ratios: Estimates) -> Harvest? {
  pips = weighed * ratios.get(:scraps) / 100
  peel_left_out = weighed * ratios.get(:peel) * (try @peel).percent_left_out / 10_000
  Harvest { weighed, source: weighed, base: weighed - pips - peel_left_out, pips }
}

fn Heap.jelly_harvest(self, weighed: Amount, ratios: Estimates) -> Harvest? {
  if (try @jelly.juice) == :guessed {
    return Harvest { weighed, source: weighed, base: weighed * ratios.get(:juice) / 1000 }
  }

  source = try @source(weighed)
  base = try Entry.juice.read(@jelly.measured)
  if base > source * most_juice_per_gram { return none }
  Harvest { weighed, source, base, has_dripped: true }
}

// The fruit that the measured juice came from, which can't be more than she has. Before the page
// always asked for it, a blank meant the whole heap. That stands while a done boil is a share of
// it.
pub fn Heap.source(self, weighed: Amount) -> Amount? {
  if @jelly.simmered.is_blank() {
    return if @done.is_empty() { none } else { weighed }
  }

  source = try Entry.simmered.read(@jelly.simmered)
  if source <= weighed { source } else { none }
}
