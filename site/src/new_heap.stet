// Starting a new heap, which is the way to change a weight or an answer that a done boil has
// locked.
import icons { Icon }
import widgets/dialog
import ./form
import ./journey

action ask_and_start() {
  skip if running

  fruit = form.fruit
  is_sure = await dialog.confirm(
    "Start a new heap of {fruit.plural}?",
    detail: "That forgets this heap's done boils, its weight and any juice. Nothing goes back in the cupboard.",
    accept: "Start it",
    decline: "Keep this heap",
    is_destructive: true,
  )
  if is_sure {
    form.start_new_heap(fruit)
    journey.go_to(:heap)
  }
}

pub view NewHeapButton() {
  <button type="button" on.click={ask_and_start()}>"Start a new heap"</button>
}

pub view LockNote() {
  <div class="locked">
    <Icon name={icons.lock}/>
    <p>"You've already boiled some of this heap, so these answers can't be changed."</p>
    <NewHeapButton/>
  </div>
}
