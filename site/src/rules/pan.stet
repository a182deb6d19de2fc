// The pan, and how full it may be.
import ./recipe { Amount, WaterRate }

pub const smallest_pan = 1000
pub const largest_pan = 60_000

pub type Capacity = Int where smallest_pan <= it <= largest_pan

// A rolling boil can double in height, so the fill line is always below halfway.
pub const lowest_fill = 20
pub const highest_fill = 45

pub type FillPercent = Int where lowest_fill <= it <= highest_fill
pub data Pan { capacity: Capacity, fill_percent: FillPercent }

// The volume below the fill line.
pub fn Pan.room(self) -> Amount {
  claim result >= 200
  claim result * 100 <= @capacity * @fill_percent
  claim result * 2 < @capacity

  @capacity * @fill_percent / 100
}

// So thin a layer may scorch.
pub fn Pan.is_shallow_with(self, volume: Amount) -> Bool { volume * 10 < @capacity }

// The pan of the fewest whole liters that has this volume below the same fill line, or none if
// that's no smaller than this one.
pub fn Pan.smaller_for(self, volume: Amount) -> Pan? {
  require volume > 0
  claim if result is some(smaller) {
    smaller.fill_percent == @fill_percent
      and smaller.capacity % 1000 == 0
      and smaller.capacity < @capacity
      and volume * 100 <= smaller.capacity * @fill_percent
  }

  claim every liters: Int {
    if liters * 1000 < (result?.capacity else @capacity) {
      volume * 100 > liters * 1000 * @fill_percent
    }
  }

  capacity = volume.ceil_div(10 * @fill_percent) * 1000
  if capacity < @capacity { Pan { ..self, capacity } } else { none }
}

// What a pan with straight sides holds, from its size in millimeters. It's rounded down to 100 ml,
// since it's safer to think a pan smaller than it is.
pub fn capacity_of(width: Amount, depth: Amount) -> Amount {
  milliliters = width * width * depth * 785 / 1_000_000
  milliliters / 100 * 100
}

// Fruit for a jelly is first simmered in water, in `count` lots of at most these amounts.
pub data Lots { count: Amount, fruit: Amount, water: Amount }

// A simmer has no sugar and doesn't climb, so it may fill three quarters of the pan.
pub fn Pan.simmer_lots(self, fruit: Amount, water_per_kilo: WaterRate) -> Lots {
  claim result.count * result.fruit >= fruit
  claim (result.fruit + result.water) * 4 <= @capacity * 3

  if fruit == 0 { return Lots { count: 0, fruit: 0, water: 0 } }
  most = @capacity * 750 / (1000 + water_per_kilo)
  count = fruit.ceil_div(most)
  share = fruit.ceil_div(count)
  Lots { count, fruit: share, water: share * water_per_kilo / 1000 }
}
