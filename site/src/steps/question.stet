// The card that each step is drawn on, and the controls that the steps share.
import icons { Icon }
import ../form
import ../journey
import ../new_heap { LockNote }
import ../rules/entries { Entry }

// The steps that ask about the heap are locked while it has a done boil.
live is_step_locked = form.has_done_boil and journey.step is :heap | :branch

pub view Question(title: Str, lead: Str, children: view(), picture: view() = view() {}) {
  <form class="question sheet" novalidate on.submit={journey.go_on()}>
    <div class="asking">
      <hgroup>
        <h1 tabindex="-1" autofocus>{title}</h1>
        <p>{lead}</p>
      </hgroup>
      if @is_step_locked { <LockNote/> }
      children()
    </div>
    <div class="picture">picture()</div>
    <footer>
      if journey.step.previous() is some(previous) {
        <button type="button" class="ghost" on.click={journey.go_to(previous)}>
          <Icon name={icons.arrow_left}/>"Back"
        </button>
      }
      <button class="primary">
        if journey.step == :pan { "Make my plan" } else { "Next" }
        <Icon name={icons.arrow_right}/>
      </button>
    </footer>
  </form>
}

// `objection` is a fault that the field can't see for itself, such as a clash with another answer.
pub view AmountField(
  label: Str,
  entry: Entry,
  text: Text,
  on.type: Text,
  hint: Str = "",
  objection: Text? = none,
) {
  live amount = entry.read(text)
  live problem = if @amount is not none { objection } else { entry.complaint(text) }
  live has_own_unit = text.lower_ascii().bytes.any(byte => byte is 'a'..='z')

  // A weight gets a phone's whole keyboard, since its number pad has no letters for "lb".
  <label class="amount">
    <strong>{label}</strong>
    <span class="input">
      <input
        aria-label={label}
        aria-description="In {entry.unit}. {hint}"
        aria-invalid={journey.shows_problems and @problem is not none}
        inputmode={if entry.measure == :weight { "text" } else { "decimal" }}
        autocomplete="off"
        disabled={@is_step_locked}
        value={text}
        on.input={on.type(value)}
      />
      if not @has_own_unit {
        <span class="unit">{entry.unit}</span>
      } else if @amount is some(amount) and entry.show(amount) != text {
        <span class="unit">"= {entry.show(amount)}"</span>
      }
    </span>
    if not hint.is_empty() { <small>{hint}</small> }
    if @problem is some(problem) { <Problem text={problem}/> }
  </label>
}

pub view Problem(text: Str) {
  if journey.shows_problems {
    <span class="problem" role="alert" tabindex="-1">{text}</span>
  }
}

pub view Choices(legend: Str, children: view(), is_answered: Bool = true) {
  <fieldset>
    <legend>{legend}</legend>
    <div class="choices">children()</div>
    if not is_answered { <Problem text="Choose one of these to go on."/> }
  </fieldset>
}

pub view Choice(group: HtmlName, label: Str, detail: Str, is_chosen: Bool, on.choose) {
  <label class="choice">
    <input
      type="radio"
      name={group}
      aria-label={label}
      aria-description={detail}
      checked={is_chosen}
      disabled={@is_step_locked}
      on.change={on.choose()}
    />
    <strong>{label}</strong>
    <small>{detail}</small>
  </label>
}

// A friendly word on what her answer means for the plan.
pub view Remark(children: view()) {
  <p class="remark"><Icon name={icons.sparkles}/><span>children()</span></p>
}
