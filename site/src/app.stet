// Jam for Your Pan turns a heap of fruit into a boiling plan for one particular kitchen.
import icons { Icon }
import widgets/dialog
import ./art/fruit { FruitIcon }
import ./form
import ./journey
import ./plan/plan_step { PlanStep }
import ./plan/printing
import ./slider
import ./steps/fruit_step { FruitStep }
import ./steps/heap_step { HeapStep }
import ./steps/jam_step { JamStep }
import ./steps/jars_step { JarsStep }
import ./steps/jelly_step { JellyStep }
import ./steps/marmalade_step { MarmaladeStep }
import ./steps/pan_step { PanStep }
import ./steps/sugar_step { SugarStep }
import ./trail { Trail }

// No handler, today's or a later one, saves her answers except as one of the changes in
// rules/changes.stet, or clears them without asking.
claim never uses Storage.set except [form.save, form.clear]
claim before form.clear() { dialog.confirm returned true }
claim before form.save(change) { change is not :new_heap(_) or dialog.confirm returned true }

// A page test can't see what was on the page at the moment that it printed.
claim before Window.print() { printing.draw_every_boil returned _ }

action start_over() {
  skip if running

  detail = "That's every fruit's answers and done boils, and your sugar, jars and pan too."
  is_sure = await dialog.confirm(
    "Clear your answers?",
    detail: detail,
    accept: "Clear them",
    decline: "Keep them",
    is_destructive: true,
  )
  if is_sure {
    form.clear()
    journey.go_to(:fruit)
  }
}

view Page() {
  <div class="kitchen fruit-{form.fruit.name}" on.pointerup={slider.note_release(event)}>
    <header class="masthead">
      <FruitIcon fruit={form.fruit}/>
      <p>
        <strong>"Jam for Your Pan"</strong>
        <span>"A boiling plan for the pan, sugar and jars you actually have."</span>
      </p>
      if journey.step == :plan {
        <button class="ghost" aria-label="Print" on.click={printing.print_plan()}>
          <Icon name={icons.printer}/><span>"Print"</span>
        </button>
      }
      if form.given.fruit is not none {
        <button class="ghost" aria-label="Start over" on.click={start_over()}>
          <Icon name={icons.rotate_ccw}/><span>"Start over"</span>
        </button>
      }
    </header>
    <main>
      <Trail/>
      match journey.step {
        :fruit => <FruitStep/>
        :heap => <HeapStep/>
        :branch => match form.preserve {
          :jam => <JamStep/>
          :marmalade => <MarmaladeStep/>
          :jelly => <JellyStep/>
        }
        :sugar => <SugarStep/>
        :jars => <JarsStep/>
        :pan => <PanStep/>
        :plan => <PlanStep/>
      }
    </main>
    <dialog.ConfirmDialog/>
  </div>
}
