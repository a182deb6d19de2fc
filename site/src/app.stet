// Jam for Your Pan turns a heap of fruit into a boiling plan for one particular kitchen.
import ./art/fruit { FruitIcon }
import ./form
import ./journey
import ./plan/plan_step { PlanStep }
import ./steps/fruit_step { FruitStep }
import ./steps/heap_step { HeapStep }
import ./steps/jam_step { JamStep }
import ./steps/jars_step { JarsStep }
import ./steps/jelly_step { JellyStep }
import ./steps/marmalade_step { MarmaladeStep }
import ./steps/pan_step { PanStep }
import ./steps/sugar_step { SugarStep }
import ./trail { Trail }

view Page() {
  <div class="kitchen fruit-{form.fruit.name}">
    <header class="masthead">
      <FruitIcon fruit={form.fruit}/>
      <p>
        <strong>"Jam for Your Pan"</strong>
        <span>"A boiling plan for the pan, sugar and jars you actually have."</span>
      </p>
    </header>
    <main>
      <Trail/>
      match journey.step {
        :fruit => <FruitStep/>
        :heap => <HeapStep/>
        :branch => match form.preserve {
          :jam => <JamStep/>
          :marmalade => <MarmaladeStep/>
          :jelly => <JellyStep/>
        }
        :sugar => <SugarStep/>
        :jars => <JarsStep/>
        :pan => <PanStep/>
        :plan => <PlanStep/>
      }
    </main>
  </div>
}
