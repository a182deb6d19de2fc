import ../art/pan { PanPicture }
import ../form
import ../rules/amounts
import ../rules/pan as pans
import ../slider { Slider }
import ./question { AmountField, Choice, Choices, Problem, Question, Remark }

live said = form.kitchen.pan

pub view PanStep() {
  <Question
    title="And how big is your pan?"
    lead="A rolling boil can climb to twice its height, so every boil starts well down the pan."
  >
    view picture() {
      <PanPicture volume={@said.fill_percent} capacity={100} has_labels/>
    }
    <Choices legend="Your biggest pan">
      <Choice
        group="sizing"
        label="I know its size"
        detail="It's often stamped underneath"
        is_chosen={@said.sizing == :known}
        on.choose={form.change_kitchen(:sizing(:known))}
      />
      <Choice
        group="sizing"
        label="I'll measure it"
        detail="A ruler is all you need"
        is_chosen={@said.sizing == :measured}
        on.choose={form.change_kitchen(:sizing(:measured))}
      />
    </Choices>
    match @said.sizing {
      :known => <AmountField
        label="It holds, to the brim"
        entry={:pan}
        text={@said.holds}
        on.type={form.change_kitchen(:holds(value))}
      />
      :measured => <Measurements/>
    }
    <FillSlider/>
    if @said.read() is some(pan) {
      <Remark>
        "In a pan of {amounts.volume(pan.capacity)}, no boil will start above {amounts.volume(pan.room())}."
      </Remark>
    }
  </Question>
}

view Measurements() {
  <div class="pair">
    <AmountField
      label="Width inside"
      hint="At the bottom, if the sides slope."
      entry={:pan_side}
      text={@said.width}
      on.type={form.change_kitchen(:width(value))}
    />
    <AmountField
      label="Depth inside"
      entry={:pan_side}
      text={@said.depth}
      on.type={form.change_kitchen(:depth(value))}
    />
  </div>
  if @said.capacity() is some(capacity) and @said.read() is none {
    range = "{amounts.volume(pans.smallest_pan)} to {amounts.volume(pans.largest_pan)}"
    <Problem text="That pan holds {amounts.volume(capacity)}, and a plan needs one of {range}."/>
  }
}

pub view FillSlider() {
  <Slider
    label="Fill the pan up to"
    amount={@said.fill_percent}
    unit="%"
    least={pans.lowest_fill}
    most={pans.highest_fill}
    on.slide={form.change_kitchen(:fill_percent(value))}
  />
}
