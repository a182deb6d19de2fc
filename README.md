# Jam for Your Pan

A step-by-step form that turns a heap of fruit into a boiling plan for the pan, sugar and jars you actually have.

Pick one of fifteen fruits, weigh it, and choose jam, marmalade or jelly. Answer a question about stones, peel or juice, and then say what sugar, jars and pan you have. The plan splits the batch into boils that leave headroom, gives their sugar, water and lemon juice in round figures, draws the jars that each should fill, warns of one that's shallow enough to scorch, and says what to freeze if supplies run short. Sliders beside it adjust the ratios, and you can tick off the boils as you go. A done boil is kept, its sugar and jars leave the cupboard, and the rest is planned from what's left. Weights can be typed as `2.5`, `800 g` or `6 lb 4 oz`, and the plan is metric. Answers are saved in your browser, and sent nowhere.

    stet run --watch    # serves the page, and needs Node 22.15 or later
    stet test           # some tests need Chromium
    stet prove
    stet release        # writes the site to site/dist

It's written in Stet, whose pages are experimental. It has only been tried in Chromium.

## The rules that it keeps

These are proved for every plan that's made. The proofs start from an amount once it has been read, and stop at the plan's figures. What's only tested is listed after them.

The claims are in site/src/rules/, and at the top of site/src/app.stet. Begin with plan.stet, progress.stet, rounding.stet, ticks.stet, headroom.stet, dripping.stet, changes.stet and branches.stet.

### Her fruit

- **The fruit in done boils, in boils still to do and set aside adds up to her heap,** to the gram.
- What she's to freeze, whole or as juice, adds up to the fruit set aside. Juice that's frozen, boiled or still to be boiled adds up to what she measured.
- If she has enough sugar and room in her jars when a plan is made, it uses all the fruit, or all that she made juice from. Otherwise it boils as much as they allow, unless that's under 100 g. The one exception is a crumb, under "Done boils". Room is the jars' total volume, so some jam may still end up in a dish.

### Her pan

- **No boil still to do overfills her present pan.** Its rounded ingredients, and a marmalade's bag of pips, don't pass the fill line, and would still fit at twice their volume. That volume is an estimate, which assumes that half of the water simmers away before the sugar goes in.
- **Nor does it pass the same fill percentage of a smaller pan that's suggested for it.** The suggestion is the fewest whole liters that would do, and there's none only if that's no smaller than her pan.

### Her sugar and jars

- **The boils still to do never need more sugar than she has left, even once it's rounded, or more jars of any size.**
- **In a boil still to do, the sugar, water and lemon juice are each a round figure, unless they're less than one step. None is a whole step or more from what her recipe gives** for that boil's fruit or juice. The steps are under "Round figures".
- Each is the nearest round figure, or the next one down if her pan or her sugar won't allow that. Rounding changes nothing else in a boil.
- A planned boil's jars and leftovers add up to what the recipe says it makes. What's left after its full jars goes in one jar or one dish, and is too little to fill any jar that's still empty. More than 10 ml goes in a dish only if the plan uses every jar. Those are the jars that she had when the plan was made, so a plan that she stays on doesn't use any that she has found since.

### Done boils

- **A done boil changes only when she corrects its jars, unticks it, starts a new heap or starts over.** Only the latest can be corrected or unticked. A correction changes only its jars, to full ones that she has.
- While a heap has a done boil, its weight, its preserve and its answers on stones, peel or juice stay as they are.
- **While she has the sugar and jars for the plan that she last ticked from, no change to her cupboard alone makes her freeze more than that plan did,** as fruit or as juice. That a tick remembers its plan, and that the sugar counted is what its cards showed, are only tested.
- **Once a heap has a done boil, planning afresh gives no boil to a crumb,** which is a rest of under 100 g of prepared fruit or 100 ml of juice. It's set aside, whatever her supplies.
- Only the next boil can be ticked, and it always can, unless its juice is a guess. A tick saves the boil with the pan that she had, and takes just its sugar and jars from her cupboard. Unticking and correcting adjust the cupboard to match, up to the form's limits. That the new amounts read back correctly is checked on every call.

### Her answers

- The plan is made from her own answers: what's left of her heap, her sugar, jars and pan, her stones, peel or juice, and her sliders. She stays on an earlier plan only if her pan and sliders still match it, she has the sugar and jars for its boils still to do, and either her cupboard is just as its ticks left it or a fresh plan would freeze more.
- **Answers on a branch that she has left never affect the plan's figures.** That covers another fruit, another preserve, guessed or measured juice, a slider that's no longer shown, and the other way of sizing her pan. Making one choice and then another gives the same plan as making only the second. Fruits do share a cupboard, so another fruit's ticks leave her less sugar and fewer jars.
- **Her answers are waiting when she returns to a branch.** Each change sets its own answer, unless a done boil has locked it, and leaves all the others alone. A new heap forgets only that fruit's done boils, weight and answers on juice. The page always asks before it starts a new heap or starts over.

### Juice for a jelly

- **A guess that she hasn't set herself is never more juice than the fruit and water that went in,** counting a gram as a milliliter. That holds too if her supplies only let her simmer part of the heap.
- Until she moves "Juice per kilo", it's the fruit's usual juice, plus or minus half of any water above or below the usual. That's rounded down to 10 ml, and kept within the slider's 200 to 2000 ml. Once she moves it, her figure stands whatever the water, until she goes back to the usual recipe.
- **Measured juice is never planned from a weight of fruit that she hasn't given,** except in a heap that an older page saved with a blank there and a done boil.
- Measured juice is refused if it's under 100 ml, or over 4 L for each kilo that it came from. That's the kilo itself and the most water that the page offers. **Once she has measured it, the guess's sliders have no say in her plan, or in whether it's accepted.**

### What's only tested

Most of these are tested against answers worked out by hand:

- that fair answers, corrections and unticks are accepted, and that making a plan never crashes, including at the form's limits
- that each control makes the right change, that the change is saved in her browser, and that the control shows it again. That includes Done and "Correct the jars": the rules for ticking, unticking and correcting are proved, but not that a press reaches the right one
- that a double click or tap that opens a step, or closes a dialog, changes nothing that comes under it, and that sliders still follow a mouse, a finger and the keys. That's tried at a few window sizes
- reading typed amounts, and working out a pan's size from a ruler
- how much a recipe makes, a sum that the claims share with the code
- that each boil's share of the heap matches the fruit or juice in it. Only the shares' total is proved
- which amounts are rounded up when only some can be, and which boils are warned of as shallow
- that a tick alone changes no other boil and nothing to freeze, and that unticking straight away brings back the plan she had. Generated heaps and weekends of changes test those. Unticking back past a correction or another change may give a new plan
- that she stays on a plan that she began before amounts were rounded
- sizing each boil but the last, in turn, to come out at whole jars if it can, and never splitting off a scraping
- that a jelly's simmering lots are worked out from her fruit and her water slider, and the weight that's offered from a guess
- that the method tells her to simmer away the water that a boil's level counts on
- what the page shows, including the drawings, the method, the words of the freezer note and of a shallow boil's warning, and when "Back to the usual recipe" can be pressed
- Back, reloads, two tabs at once, and fitting a phone. Tabs share one choice of fruit, so an answer in a tab that hasn't yet heard of a new choice goes to the new fruit
- that a printed plan has every boil, though the screen shows the done ones and twelve more at a time. A claim has the Print button wait for them to be drawn. Where its pages break isn't tested

Limits on types, such as that no jar holds more than its size and no amount is negative, are checked at run time wherever the compiler hasn't proved them.

## Round figures

- A boil's sugar is in steps of 10 g, its water in steps of 10 ml, and its lemon juice in steps of 5 ml. An amount of less than one step isn't rounded.
- Each starts from the whole grams or milliliters that the recipe gives, and goes to the nearest round figure, with a half going up. One that's round already stays.
- It goes down instead where going up would pass the fill line, or take more sugar than she has. If the pan has room for only some to go up, the lemon juice comes first, then the water, and then the sugar. If her sugar only lets some boils go up, the earlier ones do.
- The rounded amounts are what goes in the pan. The level, the shallow warning, the overview's sentence on sugar, ticks and unticks all follow them.
- Nothing else is rounded, or follows the rounding: not the fruit or juice, the number of boils, what each makes, its jars, what's to be frozen, a jelly's simmering water or the sugar that she types. What "boiling it all would take", on the Sugar step and in the freezer note, is still the recipe's figure to the gram, and having that much is enough.
- A boil that was ticked before amounts were rounded keeps its figures, and unticking it puts back just what it took. She stays on its plan, and the boils still to do are rounded.

## Boils that are done

- "Done" keeps a boil's weights, its share of the heap, its pan and its jars. Only the next boil can be ticked, and only the latest unticked. A boil from guessed juice can't be ticked.
- A tick takes the boil's sugar and jars out of her cupboard, a part-filled jar included, and does so once. Unticking puts them back, up to the form's limits. What she types on the Sugar and Jars steps is what she has now.
- On the latest done card she can correct its jars of each size, from none up to those it has plus the empty ones. It then has just those jars, full, and the cupboard follows, up to the form's limits.
- The rest is her heap less the done boils' shares, and her measured juice less theirs. Unless it's a crumb, it's planned like any heap, with her present sugar, jars, pan and sliders.
- But a tick alone changes no other boil, and nothing that she's to freeze. She stays on the plan that she last ticked from whenever her pan and sliders are as they were, and her cupboard is as its ticks left it.
- If only her cupboard has changed since, she also stays on that plan when it still has the sugar and jars for the boils still to do, and planning afresh would set aside more fruit, or more juice. Otherwise the rest is planned afresh. Correcting a count of jars, or ticking another fruit's boil, is such a change.
- Having the sugar means having what those boils' cards showed after her last tick, and having the jars means having as many of each size. If she gets more sugar, a figure that was rounded down for lack of it goes up.
- A heap remembers only the plan that she last ticked from. It does so after an untick too, until she has unticked every boil, or one from an earlier plan.
- "Used", the title and the total of jars include the done boils. The sentence on sugar and "Get ready" cover only those still to do.
- While a fruit has a done boil, its weight, its preserve and its answers on stones, peel or juice can't be changed. A marmalade's cut counts as an answer on peel.
- "Start a new heap" asks first, and forgets that fruit's done boils, weight and answers on juice. Its sliders and other answers stay, and nothing goes back in the cupboard. "Start over" clears every fruit's.
- A tab that hasn't heard of another's changes can't tick a boil that's no longer the next one as she saw it. It catches up, and she can tick again.
- When only a crumb is left, the freezer note says that it's too little to boil, and neither the note nor the Sugar and Jars steps ask for supplies. A small boil on a plan that she stays on is kept. What that plan sets aside beside it is too little to boil as well, since no supplies would get it boiled.
- For any larger rest, the freezer note says what it lacks now, so that fetching it is enough. A tick can change that figure, by the sugar that was rounded on or off, or the room in a part-filled jar, though not what she's to freeze. If rounding down has made up all that her plan lacked, the note keeps the plan's figure, though the Sugar step says that she has enough for the rest.
- Ticks that were saved when a tick was only a mark are dropped, and take nothing from the cupboard.

## What's estimated, and what was decided

- The ratios are rules of thumb, and not tested canning recipes. Nothing is promised about the set or shelf life.
- A gram of fruit is taken to fill a milliliter, and 8 g of dissolved sugar to fill 5 ml. Half of the water is taken to simmer away before the sugar goes in, and the bag of pips comes out then. So whenever a boil still to do has water, the method says to simmer with the lid off until half of it has gone. Otherwise its steps for each boil don't mention water. A boil is taken to double in height at most, so the fill line can be from 20% to 45%. Real jam still needs watching.
- Simmering fruit for a jelly has no sugar and doesn't climb, so it may fill three quarters of the pan. It's split into lots if need be.
- A boil that's less than a tenth of what the pan holds may scorch, and its card says so, on paper too. It suggests a smaller pan, of the fewest whole liters in which the boil wouldn't pass her own fill percentage, or only warns if that's no smaller than her pan. That pan is for the boil alone, and not for a jelly's simmering. The warning changes no figure, and stops nothing.
- Stones, pips and peel that's left out count as fruit used.
- Fruit that has already dripped can't be frozen whole, so the plan says to freeze the juice, and counts the fruit that it came from as set aside.
- Less than 100 ml of measured juice is queried, which catches a `2` that was meant as liters. A guess can be less than that, from a few hundred grams of fruit and little water.
- With measured juice she's always asked for the fruit that it came from, and a blank is refused. One button fills in her whole heap. If a guess would freeze some fruit, another offers the rest. That offer goes by her present cupboard, so it may not be what she was told to simmer. Neither has a say until she presses it.
- A heap that was saved with a blank there and a done boil still means the whole heap. If it has no done boil, or she unticks them all, she's asked.
- Each fruit keeps its own weight, answers and done boils. The sugar, jars and pan are shared, and it's a tick, not a plan, that uses them up.
- The plan has as few boils as the pan allows, and no boil tops up another's jar. So two 500 ml jars and a 1 L pan give two half jars and two dishes.
- A jar within 10 ml of its size counts as full. A part-filled jar is for the fridge.
- Her answers change only when she means to change them. So a slider ignores the second half of a double click that began on anything else, and any press within half a second and 30 pixels of one on anything else.
- Two numbers in a field have to be whole units and then part of another, as in `6 lb 4 oz` or `1 kg 500 g`. Any other pair, such as `1 kg 2.2 lb`, is queried.
- The form takes 200 g to 100 kg of fruit, a pan of 1 to 60 liters, and up to 200 jars of each size.

## The code

| In site/src/ | What it has |
|-|-|
| rules/ | The fruits, her answers, the changes to them, the planner and the done boils, with no vars or views |
| form.stet, journey.stet | The state: her answers with her done boils, and the step that's showing |
| steps/, plan/, trail.stet, new_heap.stet, slider.stet | The questions, the plan, the row of steps, starting a new heap, and the slider that they share |
| art/ | The drawings |

It uses Stet's look, palette, icons and dialog. It leaves out widgets/tabs, since the steps unlock in order and each has an address; extra/data_table, since a boil's two to four weights are a list with nothing to sort; and extra/themed, since every fruit's colors are known when the page is built.
