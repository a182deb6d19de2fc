import icons { Icon }
import ../art/jar { Dish, JarPicture }
import ../art/pan { PanPicture }
import ../form
import ../progress
import ../rules/amounts
import ../rules/boils { Boil }
import ../rules/jars { spoonful }
import ../rules/pan as pans { Pan }
import ./wording

pub view BoilCard(number: Int, boil: Boil, pan: Pan) {
  is_done = progress.is_done(number, boil)
  volume = boil.ingredients.volume()

  <article class="boil sheet" class.done={is_done}>
    <header>
      <h2>"Boil {number}"</h2>
      <p class="share">"from {amounts.weight(boil.fruit)} of your heap"</p>
      <label>
        <input
          type="checkbox"
          aria-label="Boil {number} done"
          checked={is_done}
          on.change={progress.set_done(number, boil, checked)}
        />
        "Done"
      </label>
    </header>
    <figure class="pan">
      <PanPicture volume={volume} capacity={pan.capacity}/>
      <figcaption>"{amounts.volume(volume)} of {amounts.volume(pan.capacity)}"</figcaption>
    </figure>
    <dl>
      for (name, amount) in wording.ingredients(boil, form.fruit, form.preserve) key name {
        <div><dt>{name}</dt><dd>{amount}</dd></div>
      }
    </dl>
    if pan.is_shallow_with(volume) {
      <p class="shallow">
        <Icon name={icons.triangle_alert}/>
        <span>{wording.may_scorch(pan.smaller_for(volume))}</span>
      </p>
    }
    <figure class="jars">
      <div>
        for index, jar in boil.jars key index {
          <JarPicture size={jar.size} holds={jar.holds} is_full={jar.is_full()}/>
        }
        if boil.over > spoonful { <Dish/> }
      </div>
      <figcaption>{wording.jars_filled(boil)}</figcaption>
    </figure>
  </article>
}
