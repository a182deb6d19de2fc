// Saying how many jars the latest done boil really took.
import ../form
import ../rules/boils { Boil }
import ../rules/jars { JarSize }
import ../rules/ticks

// Nothing is saved until she submits, or the 1 of a refused 13 would be.
pub view Correction(number: Int, boil: Boil) {
  var typed = Map<JarSize, Text>()
  var complaint: Text? = none
  live limits = ticks.most_jars(boil, form.kitchen)

  fn text_for(size: JarSize) -> Text { @typed.get(size) else "{jars.count_of(boil.jars, size)}" }

  fn retype(size: JarSize, text: Text) {
    @typed[size] = text
    @complaint = none
  }

  fn correct() {
    var sizes = List<JarSize>()
    for (size, most) in @limits {
      count = read_count(text_for(size), most) else {
        @complaint = "It can have taken from 0 to {most} of your {size} ml jars."
        return
      }

      sizes.grow_by(count, size)
    }

    form.change_boil(number, :correct_jars(sizes))
    @typed.clear()
  }

  if not @limits.is_empty() {
    <form class="correction" novalidate on.submit={correct()}>
      <p>"How many jars did it really take?"</p>
      for (size, _) in @limits key size {
        <label>
          <input
            aria-label="{size} ml jars that boil {number} took"
            inputmode="numeric"
            autocomplete="off"
            placeholder="0"
            value={text_for(size)}
            on.input={retype(size, value)}
          />
          <span>"× {size} ml"</span>
        </label>
      }
      <button>"Correct the jars"</button>
      if @complaint is some(text) { <span class="problem" role="alert">{text}</span> }
    </form>
  }
}

// A blank means none, as on the Jars step. But with the boil's own jars, `most` can pass that
// step's limit.
fn read_count(text: Str, most: Int) -> Int? {
  if text.is_blank() { return 0 }
  count = try text.trim().to_int()
  if 0 <= count <= most { count } else { none }
}
