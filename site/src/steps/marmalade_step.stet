import ../art/preparing { MarmaladeJar }
import ../form
import ../rules/amounts
import ../rules/heap { Cut, Peel }
import ./question { Choice, Choices, Question, Remark }

pub view MarmaladeStep() {
  live chosen = form.heap.marmalade

  <Question
    title="How do you like your peel?"
    lead="Any that you leave out comes off the weight, and so needs no sugar."
  >
    view picture() {
      <MarmaladeJar peel={@chosen.peel else :clear} cut={@chosen.cut}/>
    }
    <Choices legend="Peel in the jar" is_answered={@chosen.peel is not none}>
      for peel in Peel.all {
        (label, detail) = describe_peel(peel)
        <Choice
          group="peel"
          label={label}
          detail={detail}
          is_chosen={@chosen.peel == peel}
          on.choose={form.change_heap(:peel(peel))}
        />
      }
    </Choices>
    if @chosen.peel != :clear {
      <Choices legend="Cut">
        for cut in Cut.all {
          (label, detail) = describe_cut(cut)
          <Choice
            group="cut"
            label={label}
            detail={detail}
            is_chosen={@chosen.cut == cut}
            on.choose={form.change_heap(:cut(cut))}
          />
        }
      </Choices>
    }
    if form.harvest is some(harvest) {
      <Remark>
        "Once the pips are out, that's about {amounts.weight(harvest.base)} of fruit."
      </Remark>
    }
  </Question>
}

table describe_peel(peel: Peel) -> (Str, Str) {
  :whole => ("All of it", "Bold and bitter")
  :half  => ("Half of it", "A gentler spread")
  :clear => ("No peel", "Smooth and bright")
}

table describe_cut(cut: Cut) -> (Str, Str) {
  :fine  => ("Fine shreds", "Soft in about an hour and a half")
  :thick => ("Thick cut", "Soft in about two and a half hours")
}
