// What the tests of done boils share: sample answers, and ways to change them.
import ./answers { Answers }
import ./changes { Change }
import ./fruits { Fruit, Preserve }
import ./heap { Peel, Weighed }
import ./progress { Progress }
import ./ticks { Card }

pub fn after(take given: Answers, all: [Change]) -> Answers {
  for change in all { changes.apply(edit given, change) }
  given
}

pub fn plums() -> Answers {
  after(Answers {}, [
    :fruit(:plum),
    :heap(:weight("6")),
    :heap(:preserve(:jam)),
    :heap(:weighed(:after)),
    :kitchen(:sugar("4")),
    :kitchen(:jar_count(370, "20")),
    :kitchen(:holds("6")),
  ])
}

pub fn progress_of(given: Answers) -> Progress {
  Progress.of(given) else panic("every question was answered")
}

pub fn card(given: Answers, number: Int) -> Card {
  Card { fruit: given.fruit else Fruit.plum, number }
}

pub fn tick_next(given: Answers) -> Answers {
  so_far = progress_of(given)
  after(given, [:boil(card(given, so_far.done.size + 1), :tick(so_far.to_do[0]))])
}

pub fn untick_latest(given: Answers) -> Answers {
  after(given, [:boil(card(given, given.heap().done.size), :untick)])
}

pub type Grams = Int where 200 <= it <= 9000
pub type Count = Int where 0 <= it <= 25
pub type Liters = Int where 2 <= it <= 9

// A heap and a kitchen, for tests to generate.
pub data Setup {
  preserve: Preserve,
  weighed: Weighed,
  peel: Peel,
  weight: Grams,
  juice: Grams,
  sugar: Grams,
  counts: [Count; 3],
  pan: Liters,
}

pub fn Setup.answers(self) -> Answers {
  after(Answers {}, [
    :fruit(if @preserve == :marmalade { :orange } else { :plum }),
    :heap(:weight("{@weight} g")),
    :heap(:preserve(@preserve)),
    :heap(:weighed(@weighed)),
    :heap(:peel(@peel)),
    :heap(:juice(:measured)),
    :heap(:simmered("{min(@weight, 5000)} g")),
    :heap(:measured("{min(@juice, 4 * @weight)}")),
    :kitchen(:sugar("{@sugar} g")),
    :kitchen(:jar_count(110, "{@counts[0]}")),
    :kitchen(:jar_count(340, "{@counts[1]}")),
    :kitchen(:jar_count(500, "{@counts[2]}")),
    :kitchen(:holds("{@pan}")),
  ])
}
