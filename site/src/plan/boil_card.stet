import icons { Icon }
import ../art/jar { Dish, JarPicture }
import ../art/pan { PanPicture }
import ../form
import ../rules/amounts
import ../rules/boils { Boil }
import ../rules/jars { spoonful }
import ../rules/pan as pans { Pan }
import ./correction { Correction }
import ./wording

pub view BoilCard(number: Int, boil: Boil, pan: Pan, boils_done: Int) {
  is_done = number <= boils_done
  is_guessed = form.heap.is_guessed()
  can_be_pressed = number == boils_done or (number == boils_done + 1 and not is_guessed)
  volume = boil.ingredients.volume()

  <article class="boil sheet" class.done={is_done}>
    <header>
      <h2>"Boil {number}"</h2>
      <p class="state">
        if is_done {
          <Icon name={icons.check}/>"Boiled"
        } else if number == boils_done + 1 {
          "Up next"
        } else {
          "Waiting"
        }
      </p>
      <p class="share">"from {amounts.weight(boil.fruit)} of your heap"</p>
      <label>
        <input
          type="checkbox"
          aria-label="Boil {number} done"
          checked={is_done}
          disabled={not can_be_pressed}
          on.change={form.change_boil(number, if checked { :tick(boil) } else { :untick })}
        />
        "Done"
      </label>
    </header>
    if is_guessed {
      <p class="hint">"Measure your juice first, and then you can tick this boil."</p>
    }
    <figure class="pan">
      <PanPicture volume={volume} capacity={pan.capacity}/>
      <figcaption>"{amounts.volume(volume)} of {amounts.volume(pan.capacity)}"</figcaption>
    </figure>
    <dl>
      for (name, amount) in wording.ingredients(boil, form.fruit, form.preserve) key name {
        <div><dt>{name}</dt><dd>{amount}</dd></div>
      }
    </dl>
    if pan.is_shallow_with(volume) {
      <p class="shallow">
        <Icon name={icons.triangle_alert}/>
        <span>{wording.may_scorch(pan.smaller_for(volume))}</span>
      </p>
    }
    <figure class="jars">
      <div>
        for index, jar in boil.jars key index {
          <JarPicture size={jar.size} holds={jar.holds} is_full={jar.is_full()}/>
        }
        if boil.over > spoonful { <Dish/> }
      </div>
      <figcaption>{wording.jars_filled(boil)}</figcaption>
    </figure>
    if number == boils_done {
      <Correction key={form.fruit} number={number} boil={boil}/>
    }
  </article>
}
