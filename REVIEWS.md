# Reviews

## 2027-01-08, at 92c3a9f

**No bug was found.** The built page was tried in Chromium:

- 235 random kitchens, with some 2,800 random steps: ticks, unticks, corrections, reloads, and changes of sugar, pan and sliders. After each, the cards were checked against separate sums for the fruit, the fill line, the round figures and the cupboard.
- Odd and huge typed amounts, fast typing, a double click on Done, two tabs, and going Back to a page that another tab had changed.
- Full storage, which the page reports, and a save that's cut short, which opens an empty form without a word.
- A 340 px phone, printing from dark mode, and 100 kg in a 1 L pan. With 1,740 boils, a tick takes 0.2 s, and printing takes a minute.

### For the owner to decide

Each of these follows from a rule or a gap that README.md names, but could hurt her. The worst is first.

1. **Fruit that's in the freezer can be counted as used.** Quince jelly from 4 kg, with guessed juice, 1.5 kg of sugar, twenty 250 ml jars and a 6 L pan, says to simmer 2 kg and freeze 2 kg. Press "My juice has dripped", type 2000, and go to the plan without pressing "I simmered 2 kg". It says 4 kg used and 0 g set aside, and the freezer note has gone. Should she have to answer that question?
2. **A jam's headroom relies on a step that its method doesn't give.** The level assumes that half of the water has gone before the sugar goes in. A marmalade's method says so, but a jam's only says to simmer until soft. Take 2 kg of destalked blackcurrants, 5 kg of sugar, twenty 370 ml jars and a 5 L pan filled to 45%. Boil 2 has 1.052 kg of fruit, 1.32 kg of sugar and 630 ml of water, and shows "2.192 L of 5 L". If no water goes, as under a lid, that's 2.507 L by the page's own ratios, which is past the 2.25 L line and over half of the pan.
3. **Jars that are "enough" can leave a whole boil in a dish.** Take 3.4 kg of stoned plums for jam, 5 kg of sugar, four 1000 ml jars and a 3 L pan. Nothing is frozen, and no jar is filled. Four boils each put 790 ml in a jar for the fridge, and the fifth puts 790 ml in a dish. Nothing suggests smaller jars or a bigger pan.
4. **Getting more sugar can send fruit to the freezer.** In case 3, tick two boils, and then raise the sugar from 3.92 kg to 6 kg. The rest is planned afresh, its boils go from 680 g to about 574 g, and she's to freeze 319 g. She may have weighed them out already.
5. **Unticking back past a change doesn't bring back the plan she had.** In case 3, tick boils 1 and 2, correct boil 2 to no jars, tick boil 3, and untick 3 and 2. Her cupboard is just as it was after boil 1, but the other boils are about 645 g in place of 680 g, and she's to freeze 139 g. The ticket only asked for the plan back on unticking "straight away", which works. README.md promised it without those words, and is corrected in the next commit.
6. **The freezer note can ask for sugar that she has.** Take 1.592 kg of stoned plums for jam, 1.273 kg of sugar, twelve 1000 ml jars and a 3 L pan, and tick boil 1. The plan says "The sugar runs short" and to freeze 1 g, while the Sugar step says "You have enough."

## 2027-01-08, a second look, at b0cc1f0

**One small bug was found.** The released page was tried in Chromium, where the review above hadn't looked:

- The page's words, on 640 random heaps that shared cupboards between fruits, with some 1,000 ticks. Each boil's share of the heap, what it makes, its jars' caption, "Get ready", the simmering lots and the remarks were checked against separate sums. Fetching what the freezer note asks for was always enough. Only case 6 above turned up.
- A double click on Next, "Make my plan", "Start a new heap" and Done, at several window sizes.
- Plans that were begun on the page as it was before rounding (9124d8a), and opened on this one.
- Jumps through the history, with and without the browser's page cache, and a browser that blocks storage, which the page reports.
- Odd text in a correction, typing in the middle of an amount, the keyboard alone, forced colors and a 320 px phone.

### Bug: a double click on "Make my plan" changes her answers

- **Input:** a window whose page is 1440 × 800 or 1920 × 950. Take 5 kg of plums, after stoning, for jam, with 5 kg of sugar and twenty 370 ml jars. On the Pan step, type 6 L and slide "Fill the pan up to" to 25%. Double-click the middle of "Make my plan", with the clicks 80 or 250 ms apart.
- **Right answer:** what one click gives, which is six boils of at most 1.48 L. She set a fill line of 1.5 L, and README.md says that the plan is made from her own answers, and that no boil passes that line.
- **What it did:** her 25% became 38%, with no warning, and stayed so after a reload. The plan has four boils, of 1.976 L, 1.976 L, 1.976 L and 1.829 L, and each is past the line that she set.
- **It can change her recipe too.** Take 2 kg of Seville oranges for marmalade, with half of the peel, 5 kg of sugar, twelve 370 ml jars and a 9 L pan. At 1440 × 800, a double click 8 px below the button's middle moves "Boils down by" from 25% to 37%, and boil 1 from 745 g to 709 g.

It depends on the window and on where she clicks. The plums' double click changed nothing at 1280 × 720.

### For the owner to decide

These go on from the six above, and the worst is first.

7. **The "I simmered…" button can offer a weight that she was never told to simmer.** Start as in case 1, which says to simmer 2 kg of quinces. While they drip, make jam from 1 kg of picked-over raspberries, and tick it. Go back to the quinces and measure 2000 ml. The only offer is "I simmered 800 g". If she takes it, she's to freeze 3.2 kg of whole quinces, though only 2 kg are whole. She can type 2 kg herself, but the page no longer shows that figure. Should it keep the guess that she followed?
8. **A count of jars that's typed but not confirmed is dropped without a word.** Take 6 kg of stoned plums for jam, 4 kg of sugar, twenty 370 ml jars and a 6 L pan. Tick boil 1, type 6 under "How many jars did it really take?", and tick boil 2 without pressing "Correct the jars". Boil 1 keeps four jars, and the rest is planned with 12 where she has 10.
9. **A finished heap can reopen for a boil of 2 g.** Take 5 kg of the same plums, with the same kitchen, whose 4 kg of sugar is just enough. Tick boil 1 and correct it to five jars: she's now to freeze 2 g, as README.md warns. Tick the other three, and later type 1 kg on the Sugar step. The plan says "4 of 5 boils done", and boil 5 has 2 g of plums and 1 g of sugar, and makes "about 0 ml in a dish for the fridge".
