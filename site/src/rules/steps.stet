// The steps of the form, and how far her answers let her go.
import ./answers { Answers }
import ./entries { Entry }

// `branch` is the step whose question depends on whether it's jam, marmalade or jelly.
pub type Step = fruit | heap | branch | sugar | jars | pan | plan

pub fn Step.next(self) -> Step? { Step.all.get(Int(self) + 1) }
pub fn Step.previous(self) -> Step? { Step.all.get(Int(self) - 1) }
pub fn Step.is_before(self, other: Step) -> Bool { Int(self) < Int(other) }

// The first step that still needs an answer, or the plan if none does.
pub fn first_open(given: Answers) -> Step {
  claim (result == :plan) == (given.batch() is not none)

  fruit = given.fruit else return :fruit
  heap = given.heap()
  if Entry.fruit.read(heap.weight) is none or heap.preserve is none { return :heap }
  if heap.rest_after(fruit, heap.done) is none { return :branch }
  if Entry.sugar.read(given.kitchen.sugar) is none { return :sugar }
  if given.kitchen.shelf() is none { return :jars }
  if given.batch() is none { :pan } else { :plan }
}
