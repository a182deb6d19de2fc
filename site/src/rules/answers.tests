import ./batch { Harvest }
import ./kitchen { PanAnswers }
import ./pan { Pan }
import ./recipe { Recipe }

fn plum_jam() -> Answers {
  var answers = Answers { fruit: :plum }
  answers.change_heap(heap => {
    heap.weight = "4"
    heap.preserve = :jam
    heap.jam.weighed = :before
  })

  answers.kitchen = Kitchen { sugar: "2.5", pan: PanAnswers { holds: "6" } }
  answers.kitchen.jars[250] = "1"
  answers.kitchen.jars[340] = "2"
  answers
}

test "the batch has what she said" {
  expect plum_jam().batch() == Batch {
    harvest: Harvest { weighed: 4000, source: 4000, base: 3760 },
    recipe: Recipe { sugar: 800, water: 100, lemon: 0, percent_boiled_off: 25 },
    sugar: 2500,
    shelf: [340, 340, 250],
    pan: Pan { capacity: 6000, fill_percent: 40 },
  }
}

test "a fruit's answers are waiting when she comes back to it" (other: Heap) {
  var answers = plum_jam()
  answers.fruit = :quince
  expect answers.batch() is none
  answers.change_heap(heap => heap = copy other)
  answers.fruit = :plum
  expect answers.heap() == plum_jam().heap() and answers.batch() == plum_jam().batch()
}
