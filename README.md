# Jam for Your Pan

This web page is for a gardener with a glut of fruit, who is called "she" here and in the code. She picks one of fifteen fruits, weighs it, and chooses jam, marmalade or jelly. She answers a question about stones, peel or juice, and says what sugar, jars and pan she has. The page then gives her a boiling plan that leaves room for the jam to climb, and says what to freeze if her supplies run short. Her answers are saved in her browser, and sent nowhere.

## Running it

    stet run --watch    # serves the page, and needs Node 22.15 or later
    stet test           # some tests need Chromium
    stet prove          # proves the rules that are marked as proved below
    stet release        # writes the site to site/dist

## An example

Give these answers, and press "Make my plan".

| Step | Answer |
|-|-|
| Fruit | Plums |
| Heap | `4` kg, for Jam |
| Prep | Before stoning |
| Sugar | `2.5` kg |
| Jars | `12` of 370 ml |
| Pan | `6` liters |

The plan is "Plum jam, in 3 boils". It says "Freeze 676 g of plums", since boiling it all would take 508 g more sugar.

| Boil | From her heap | Stoned plums | Sugar | Water | Level in the pan | Jars |
|-|-|-|-|-|-|-|
| 1 | 1.015 kg | 955 g | 760 g | 100 ml | 1.48 L | 3 × 370 ml |
| 2 | 1.016 kg | 955 g | 760 g | 100 ml | 1.48 L | 3 × 370 ml |
| 3 | 1.293 kg | 1.215 kg | 970 g | 120 ml | 1.882 L | 3 × 370 ml + about 300 ml in a jar for the fridge |

Pressing Done on boil 1 leaves 1.74 kg of sugar and nine jars.

## Words used here

- Her **heap** is all that she has of one fruit. What isn't boiled is **set aside** to freeze.
- Her **supplies** are sugar and empty jars, and her **cupboard** is all the supplies that she has.
- A **boil** is one panful, shown on a card. The **fill line** is the highest that it may start in the pan.
- The **sliders** beside the plan adjust the recipe and the fill line.
- She **ticks** a boil by pressing Done. **The rest** is her heap less the done boils' shares, and her measured juice less theirs.
- A **crumb** is a rest of under 100 g of prepared fruit or 100 ml of juice, once a boil is done.
- A **branch** is a part of the form that one choice leads to, such as the jelly's questions.

## The rules

A rule that's marked as proved holds for every plan. The proofs start from an amount once it has been read, and stop at the plan's figures.

### Her answers

Proved:

- The plan is made from her own answers. Those on a branch that she has left never affect the plan's figures. That covers another fruit, another preserve, guessed or measured juice, a hidden slider, and the other way of sizing her pan. Making one choice and then another gives the same plan as making only the second.
- Her answers are waiting when she returns. Each change sets its own answer, unless that's locked, and no other.
- Each fruit has its own weight, answers and done boils. Fruits share the pan and the cupboard, so one fruit's ticks, but not its plan, leave less for another.
- "Start a new heap" forgets only that fruit's done boils, weight and answers on juice, and puts nothing back in the cupboard. Both it and "Start over" ask first.

Only tested:

- "Start over" clears everything.
- The form takes 200 g to 100 kg of fruit, a pan of 1 to 60 liters, and up to 200 jars of each size.
- A weight can be typed as `2.5`, `800 g` or `6 lb 4 oz`, and the plan is metric. Two numbers have to be whole units and then part of another, so `1 kg 2.2 lb` is queried.
- Her answers change only when she means them to, so a double click or tap changes nothing that comes under it. A slider ignores the second half of one that began on anything else, and any press within half a second and 30 pixels of one on anything else.

### Her pan

Proved:

- No boil still to do passes the fill line of her present pan, counting its rounded ingredients and a marmalade's bag of pips. It would still fit at twice its volume.
- A smaller pan that's suggested for a boil has the fewest whole liters that keep it to her fill percentage. None is suggested if that's no smaller than her pan.

Only tested:

- The fill line can be from 20% to 45%, and the plan has as few boils as it allows.
- A boil of less than a tenth of the pan may scorch. Its card warns her, on paper too, and suggests the smaller pan, which isn't for a jelly's simmering. The warning changes no figure, and stops nothing.
- If a boil still to do has water, the method says to simmer with the lid off until half of it has gone. Otherwise its steps for each boil don't mention water.

### Her sugar and jars

Proved:

- The boils still to do never need more sugar than she has left, even once it's rounded, or more jars of any size.
- A planned boil's jars and leftovers add up to what the recipe makes. What's left after its full jars goes in one jar or one dish, and is too little to fill any jar that's still empty. More than 10 ml goes in a dish only if the plan uses every jar that she had when it was made.

Only tested:

- Each boil but the last is sized, in turn, to come out at whole jars if it can. None is a mere scraping, and none tops up another's jar.
- A jar within 10 ml of its size counts as full. A part-filled jar is for the fridge.

### Round figures

Proved:

- In a boil still to do, sugar is in steps of 10 g, water in steps of 10 ml and lemon juice in steps of 5 ml. Less than one step isn't rounded.
- Each goes from the recipe's whole grams or milliliters to the nearest round figure, with a half going up. It goes down instead only if going up would pass the fill line or take more sugar than she has. So it's always less than a step from her recipe.
- Rounding changes nothing else in a boil, such as its fruit, its juice or its jars.

Only tested:

- If the pan has room for only some amounts to go up, lemon juice comes first, then water, and then sugar. If her sugar only lets some boils go up, the earlier ones do.
- A boil's level, its warning, the plan's sentence on sugar, ticks and unticks follow the rounded amounts. The number of boils, what's frozen, a jelly's simmering water and the sugar that she types don't. What "boiling it all would take" is the recipe's figure to the gram, and having that much is enough.

### What she freezes

Proved:

- The fruit in done boils, in boils still to do and set aside adds up to her heap, to the gram. Stones, pips and peel that's left out count as used.
- What she's to freeze adds up to the fruit set aside. Fruit that has dripped is frozen as juice, and counts as set aside. The juice that's frozen, boiled or still to be boiled adds up to what she measured.
- With enough sugar and room in her jars, a fresh plan uses all the fruit, or all that she made juice from. Otherwise it boils as much as they allow, unless that's under 100 g. But it sets a crumb aside, whatever her supplies.

Only tested:

- When only a crumb is left, the freezer note says that what's set aside is too little to boil. Neither it nor the Sugar and Jars steps ask for supplies.
- For a larger rest, the note says what that lacks now, so that fetching it is enough. A tick can change the figure, through rounded sugar or a part-filled jar.

### Done boils

Proved:

- Only the next boil can be ticked, and it always can, unless its juice is a guess. A tab that's behind can't tick a boil that's no longer the next one as she saw it.
- A tick keeps the boil with the pan that she had, and takes just its sugar and jars from her cupboard, a part-filled jar included.
- A done boil changes only when she corrects its jars, unticks it, starts a new heap or starts over.
- Only the latest can be unticked or corrected. A correction changes only its jars, to full ones from among its own and her empty ones. After either, the cupboard follows, up to the form's limits. That the new amounts read back correctly is checked on every call.
- While a heap has a done boil, its weight, its preserve and its answers on stones, peel, cut or juice are locked.

Only tested:

- What she types on the Sugar and Jars steps is what she has now. A correction can be to no jars at all.
- A tab whose tick was refused catches up, and she can tick again.
- "Used", the title and the total of jars include the done boils. The sentence on sugar and "Get ready" cover only those still to do.

### Staying on a plan

She may already have weighed out her next boils, so the page avoids changing them.

Proved:

- She stays on the plan that she last ticked from, even for a boil as small as a crumb, when all three of these hold. Otherwise the rest is planned afresh, like any heap.
  1. Her pan and sliders are as they were.
  2. She has the sugar and jars for its boils still to do.
  3. Her cupboard is just as its ticks left it, or a fresh plan would set aside more fruit or more juice.
- So while the first two hold, no change to her cupboard makes her freeze more than that plan did.

Only tested:

- A heap remembers the plan that she last ticked from, and finds it whenever her pan and sliders match. It does so until she has unticked every boil, or one from an earlier plan.
- Having the sugar means having what those boils' cards showed after her last tick, and having the jars means having as many of each size. If she gets more sugar, a figure that was rounded down for lack of it goes up.
- Correcting a count of jars, or ticking another fruit's boil, changes her cupboard.
- A tick alone changes no other boil, and nothing that she's to freeze. Unticking straight away brings back the plan that she had.

### Juice for a jelly

Proved:

- Until she moves "Juice per kilo", the guess is the fruit's usual juice, plus or minus half of any water above or below the usual. It's rounded down to 10 ml, and kept from 200 to 2000 ml. It's never more than the fruit and water that went in, even if she only simmers part of the heap.
- Once she moves it, her figure stands whatever the water, until she goes back to the usual recipe.
- Measured juice is refused if it's under 100 ml, which catches a `2` that was meant as liters, though a guess can be less. It's also refused if it's over 4 L for each kilo that it came from, which is the kilo and the most water that the page offers.
- Once she has measured it, the guess's sliders have no say in her plan, or in whether it's accepted.
- She has to give the weight of fruit that it came from. The one exception is under "Old saves".

Only tested:

- One button fills in her whole heap as that weight. If a guess would freeze some fruit, another offers what it would simmer. Neither has a say until she presses it.
- Simmering fruit has no sugar and doesn't climb, so it may fill three quarters of the pan. It's split into lots if need be, by its weight and her water slider.

### Old saves

These are only tested, on the saves in site/src/old_saves.tests.

- A tick from when a tick was only a mark is dropped, and takes nothing from the cupboard.
- A boil that was ticked before amounts were rounded keeps its figures, and unticking it puts back just what it took. She stays on its plan, whose other boils are rounded.
- A blank "Fruit that it came from", saved before the page always asked for it, means the whole heap while that has a done boil. Otherwise she's asked.

### What else is only tested

- Typed amounts are read correctly, a pan's size follows from a ruler, and fair answers, corrections and unticks are accepted. Making a plan never crashes, even at the form's limits.
- A recipe makes as much as it's said to. The claims share that sum with the code.
- Each boil's share of the heap matches the fruit or juice in it. Only the shares' total is proved.
- Each control, including Done, makes the right change, which is saved and shown again. Sliders follow a mouse, a finger and the keys, at the few window sizes that are tried.
- The page shows the right figures, words and drawings, and enables "Back to the usual recipe" when it should. It copes with Back, reloads, two tabs and a phone.
- A printed plan has every boil, though the screen shows the done ones and twelve more at a time. That the Print button waits for them to be drawn is proved.

Limits on types, such as that no amount is negative, are checked at run time wherever they aren't proved.

## What's estimated

The ratios are rules of thumb, and not tested canning recipes. Nothing is promised about the set or shelf life.

A gram of fruit is taken to fill a milliliter, and 8 g of dissolved sugar to fill 5 ml. Half of the water is taken to simmer away before the sugar goes in, and the bag of pips comes out then. A boil is taken to double in height at most, but real jam still needs watching.

## Known limits

- A count of jars that's typed on a done card, but not confirmed, is dropped by the next tick.
- Jars that are bigger than a boil can leave a whole boil in a dish, since only their total volume decides what's frozen. Two 500 ml jars and a 1 L pan give two half jars and two dishes.
- A plan that she stays on doesn't use jars that she has found since, so jam may go in a dish beside one.
- Unticking back into an earlier plan, or past a correction or another change, may give a new plan that freezes more.
- The freezer note can ask for a gram of sugar while the Sugar step says that she has enough. If rounding down has made up all that her plan lacked, the note keeps that plan's figure.
- In a tiny pan, with under 100 ml of juice left for a boil that she's still to do, the note calls that juice too little to boil, even if she's only freezing whole fruit.
- The weight that's offered from a guess goes by her present cupboard, so it may not be what she was told to simmer.
- Tabs share one choice of fruit, so an answer in a tab that hasn't heard of a new choice goes to the new fruit.
- A save that's cut short opens an empty form without a word.
- Printing over a thousand boils can take a minute, and where the pages break isn't tested.
- Stet's pages are experimental, and this one has only been tried in Chromium.

## The code

| In site/src/ | What it has |
|-|-|
| rules/ | The rules and their claims, with no vars or views. Begin with plan.stet, progress.stet, staying.stet and freezing.stet |
| app.stet | The page, and the claims on saving, asking first and printing |
| form.stet, journey.stet | The state, which is her answers with her done boils, and the step that's showing |
| steps/, plan/, trail.stet, new_heap.stet, slider.stet | The questions, the plan, the row of steps, starting a new heap, and the slider |
| art/ | The drawings |
| visit.tests, rules/samples.tests | The helpers that the tests share |

It uses Stet's look, palette, icons and dialog. It leaves out widgets/tabs, since the steps unlock in order and each has an address; extra/data_table, since a boil's two to four weights are a list with nothing to sort; and extra/themed, since every fruit's colors are known when the page is built.
