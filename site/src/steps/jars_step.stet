import icons { Icon }
import ../art/jar { JarPicture }
import ../form
import ../rules/entries { Entry, most_jars_of_a_size }
import ../rules/jars { JarSize }
import ../rules/kitchen
import ./question { Problem, Question }
import ./supply_remark { SupplyRemark }

const most_drawn = 30

pub view JarsStep() {
  <Question
    title="Which jars are standing empty?"
    lead="Count the ones that have lids. Odd sizes are welcome."
  >
    view picture() { <Shelf sizes={form.shelf else []}/> }
    <ul>
      for size in form.kitchen.jar_sizes() { <JarCounter size={size}/> }
    </ul>
    <OtherSize/>
    if form.shelf is none {
      <Problem text="Count your jars in whole numbers, from 0 to {most_jars_of_a_size} of each size."/>
    }
    <SupplyRemark supply={:jars}/>
  </Question>
}

view Shelf(sizes: List<JarSize>) {
  <div class="shelf" aria-hidden="true">
    for index, size in sizes[..min(sizes.size, most_drawn)] key index { <JarPicture size={size}/> }
    if sizes.is_empty() { <p>"Your jars will line up here."</p> }
    if sizes.size > most_drawn { <p>"and {sizes.size - most_drawn} more"</p> }
  </div>
}

view JarCounter(size: JarSize) {
  live count = form.kitchen.jar_count(size)

  fn add(extra: Int) {
    form.change_kitchen(:jar_count(size, "{(@count else 0) + extra}"))
  }

  <li>
    <span><strong>"{size} ml"</strong> <small>{nickname(size)}</small></span>
    if not kitchen.is_common(size) {
      <button
        type="button"
        class="icon ghost"
        aria-label="Remove the {size} ml size"
        on.click={form.change_kitchen(:remove_jar_size(size))}
      >
        <Icon name={icons.x}/>
      </button>
    }
    <button
      type="button"
      class="icon"
      aria-label="One fewer {size} ml jar"
      disabled={(@count else 0) == 0}
      on.click={add(-1)}
    >
      <Icon name={icons.minus}/>
    </button>
    <input
      id="jars-{size}"
      aria-label="{size} ml jars"
      aria-invalid={@count is none}
      inputmode="numeric"
      autocomplete="off"
      placeholder="0"
      value={form.kitchen.jars.get(size) else ""}
      on.input={form.change_kitchen(:jar_count(size, value))}
    />
    <button
      type="button"
      class="icon"
      aria-label="One more {size} ml jar"
      disabled={@count == most_jars_of_a_size}
      on.click={add(1)}
    >
      <Icon name={icons.plus}/>
    </button>
  </li>
}

table nickname(size: Int) -> Str {
  110  => "taster"
  190  => "half pound"
  250  => "everyday"
  370  => "one pound"
  500  => "family size"
  else => ""
}

view OtherSize() {
  var typed = ""
  var complaint: Text? = none

  fn add() {
    if Entry.jar_size.read(@typed) is some(volume) and JarSize.of(volume) is some(size) {
      if form.kitchen.jar_count(size) == 0 { form.change_kitchen(:jar_count(size, "1")) }
      @typed = ""
      Window.focus("jars-{size}")
    } else {
      @complaint = Entry.jar_size.complaint(@typed)
    }
  }

  <div class="other">
    <span class="input">
      <input
        aria-label="Another size, in ml"
        placeholder="Another size"
        inputmode="numeric"
        value={edit @typed}
        on.input={@complaint = none}
        on.keydown.enter.prevent={add()}
      />
      <span>"ml"</span>
    </span>
    <button type="button" on.click={add()}>"Add size"</button>
    if @complaint is some(text) { <span class="problem" role="alert">{text}</span> }
  </div>
}
