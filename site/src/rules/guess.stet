// What a guess at her juice would have had her do, for the page to ask about once it has dripped.
import ./answers { Answers }
import ./plan { Plan }
import ./recipe { Amount }

// The fruit that a guessed jelly would use, or none if that's all of her heap or none of it.
pub fn fruit_to_simmer(take given: Answers) -> Amount? {
  given.change_heap(heap => heap.jelly.juice = :guessed)
  guess = Plan(try given.batch())
  if guess.fruit_used > 0 and guess.fruit_set_aside > 0 { guess.fruit_used } else { none }
}
