// The ratios behind a plan. They're rules of thumb, and she can adjust each of them.
import ./fruits { Fruit, Preserve }
import ./recipe { Recipe }

// Each is a percentage, or else an amount for a kilo of fruit or a liter of juice.
pub table Estimate | unit: Str | least: Int | most: Int | step: Int {
  scraps           | "%"       | 0          | 40        | 1
  peel             | "%"       | 10         | 50        | 1
  simmering_water  | " ml"     | 0          | 3000      | 50
  juice            | " ml"     | 200        | 2000      | 10
  sugar            | " g"      | 400        | 2500      | 10
  water            | " ml"     | 0          | 3000      | 50
  lemon            | " ml"     | 0          | 150       | 5
  boiled_off       | "%"       | 5          | 50        | 1
}

// The estimates that she has moved from their usual values.
pub type Adjustments = Map<Estimate, Int>

pub data Estimates { fruit: Fruit, preserve: Preserve, adjustments: Adjustments }

pub fn Estimates.get(self, estimate: Estimate) -> Int {
  claim estimate.least <= result <= estimate.most

  @moved_or(estimate, if estimate == :juice { @juice_for_water() } else { @usual(estimate) })
}

// Adjustments come from the browser's storage, so they're kept in range here.
fn Estimates.moved_or(self, estimate: Estimate, unmoved: Int) -> Int {
  (@adjustments.get(estimate) else unmoved).clamp(estimate.least, estimate.most)
}

// Half of the water is taken to simmer away, so the juice gains or loses the other half.
fn Estimates.juice_for_water(self) -> Int {
  usual_water = @usual(:simmering_water)
  extra_water = @moved_or(:simmering_water, usual_water) - usual_water
  (@usual(:juice) + extra_water.floor_div(2)) / 10 * 10
}

// Her own figure for the juice no longer follows the water, even if it's the usual one.
pub fn Estimates.is_as_usual(self, estimate: Estimate) -> Bool {
  if estimate == :juice and @adjustments.has(:juice) { return false }
  @get(estimate) == @usual(estimate)
}

pub fn Estimates.usual(self, estimate: Estimate) -> Int {
  (scraps, sugar, water, lemon) = usual_for_whole_fruit(@fruit)
  (simmering_water, juice) = usual_for_juice(@fruit)
  is_jelly = @preserve == :jelly
  match estimate {
    :scraps => scraps
    :peel => 35
    :simmering_water => simmering_water
    :juice => juice
    :sugar => if is_jelly { 750 } else { sugar }
    :water => water
    :lemon => lemon
    :boiled_off => if is_jelly { 30 } else { 25 }
  }
}

pub fn Estimates.recipe(self) -> Recipe {
  Recipe {
    sugar: @get(:sugar),
    // A jelly has no slider for this, so she couldn't undo a value that had been saved for it.
    water: if @preserve == :jelly { 0 } else { @get(:water) },
    lemon: @get(:lemon),
    percent_boiled_off: @get(:boiled_off),
  }
}

// Scraps, sugar, water and lemon juice. Sharp fruit takes more sugar, tough skins need water to
// soften in, and fruit that's low in acid needs lemon to set.
table usual_for_whole_fruit(fruit: Fruit) -> (Int, Int, Int, Int) {
  :plum           => (6, 800, 100, 0)
  :damson         => (15, 1000, 200, 0)
  :apricot        => (8, 800, 100, 30)
  :cherry         => (12, 750, 0, 50)
  :gooseberry     => (2, 1000, 400, 0)
  :strawberry     => (5, 800, 0, 50)
  :raspberry      => (2, 900, 0, 0)
  :blackberry     => (3, 900, 50, 30)
  :redcurrant     => (4, 1000, 200, 0)
  :blackcurrant   => (4, 1250, 600, 0)
  :apple          => (25, 750, 300, 30)
  :quince         => (30, 900, 700, 30)
  :orange         => (5, 2000, 2000, 60)
  :lemon or :lime => (5, 2000, 2000, 0)
}

// The water to simmer the fruit in, and the juice that should then drip from it.
table usual_for_juice(fruit: Fruit) -> (Int, Int) {
  :strawberry or :raspberry                   => (100, 600)
  :cherry or :blackberry                      => (250, 650)
  :plum or :damson or :apricot or :redcurrant => (400, 750)
  :gooseberry or :blackcurrant                => (700, 950)
  :apple                                      => (1000, 900)
  :quince                                     => (1500, 1000)
  :orange or :lemon or :lime                  => (2000, 1300)
}
