import ../art/preparing { JellyBag }
import ../form
import ../rules/amounts
import ../rules/entries { Entry }
import ../rules/guess
import ./question { AmountField, Choice, Choices, Question, Remark }

pub view JellyStep() {
  live juice = form.heap.jelly.juice

  // The jug shows what she has measured, before she says what it came from.
  live in_jug = if @juice == :measured and form.heap.jelly.simmered.is_blank() {
    Entry.juice.read(form.heap.jelly.measured)
  } else {
    form.harvest?.base
  }

  <Question
    title="Has the juice dripped yet?"
    lead="Jelly is measured by its juice. Until you have some, a guess will do."
  >
    view picture() {
      <JellyBag juice={@in_jug} is_dripping={@juice != :measured}/>
    }
    <Choices legend="The juice" is_answered={@juice is not none}>
      <Choice
        group="juice"
        label="Not yet"
        detail="Plan with a guess for now"
        is_chosen={@juice == :guessed}
        on.choose={form.change_heap(:juice(:guessed))}
      />
      <Choice
        group="juice"
        label="Yes, it has"
        detail="It's in the jug, ready to measure"
        is_chosen={@juice == :measured}
        on.choose={form.change_heap(:juice(:measured))}
      />
    </Choices>
    if @juice == :measured {
      <MeasuredJuice/>
    } else if form.harvest is some(harvest) {
      <Remark>
        "The whole heap might give {amounts.volume(harvest.base)}. Come back here once you can measure it, and the plan will follow."
      </Remark>
    }
  </Question>
}

view MeasuredJuice() {
  live jelly = form.heap.jelly

  weighed = form.weighed else return
  source = form.heap.source(weighed)
  whole_heap = amounts.weight(weighed)

  <div class="pair">
    <AmountField
      label="Juice in the jug"
      entry={:juice}
      text={@jelly.measured}
      objection={
        if source is some(grams) and form.harvest is none {
          "That's more than {amounts.weight(grams)} of fruit could give."
        } else {
          none
        }
      }
      on.type={form.change_heap(:measured(value))}
    />
    <AmountField
      label="Fruit that it came from"
      entry={:simmered}
      hint={
        if form.has_done_boil and @jelly.simmered.is_blank() {
          "That was all {whole_heap}."
        } else {
          ""
        }
      }
      text={@jelly.simmered}
      objection={if source is none { "You only started with {whole_heap}." } else { none }}
      on.type={form.change_heap(:simmered(value))}
    />
  </div>
  if not form.has_done_boil {
    <button type="button" class="all" on.click={form.change_heap(:simmered(whole_heap))}>
      "I simmered all {whole_heap}"
    </button>
    if guess.fruit_to_simmer(form.given) is some(grams) {
      <Offer weight={amounts.weight(grams)}/>
    }
  }
}

// Only she knows whether she followed the guess, so its weight has no say until she takes it.
view Offer(weight: Text) {
  <div class="offer">
    <p>"Going by a guess, the plan would simmer {weight} and freeze the rest. Did you do that?"</p>
    <button type="button" on.click={form.change_heap(:simmered(weight))}>
      "I simmered {weight}"
    </button>
  </div>
}
