import ../art/preparing { Bowls }
import ../form
import ../rules/amounts
import ./question { Choice, Choices, Question, Remark }

pub view JamStep() {
  live chore = form.fruit.chore
  live weighed = form.heap.jam.weighed

  <Question
    title="Did you weigh them before or after {@chore.doing}?"
    lead="The sugar is matched to the fruit that ends up in the pan, so the {@chore.scraps} don't count."
  >
    view picture() { <Bowls fruit={form.fruit} harvest={form.harvest}/> }
    <Choices legend="I weighed them" is_answered={@weighed is not none}>
      <Choice
        group="weighed"
        label="Before {@chore.doing}"
        detail="Just as they were picked"
        is_chosen={@weighed == :before}
        on.choose={form.change_heap(:weighed(:before))}
      />
      <Choice
        group="weighed"
        label="After {@chore.doing}"
        detail="All ready for the pan"
        is_chosen={@weighed == :after}
        on.choose={form.change_heap(:weighed(:after))}
      />
    </Choices>
    if form.harvest is some(harvest) {
      <Remark>
        if @weighed == :after {
          "The fiddly part is done, and all {amounts.weight(harvest.base)} is good for jam."
        } else {
          "Without the {@chore.scraps}, that's about {amounts.weight(harvest.base)} of fruit."
        }
      </Remark>
    }
  </Question>
}
