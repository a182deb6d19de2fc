# Reviews

## 2027-01-08, at 92c3a9f

**No bug was found.** The built page was tried in Chromium:

- 235 random kitchens, with some 2,800 random steps: ticks, unticks, corrections, reloads, and changes of sugar, pan and sliders. After each, the cards were checked against separate sums for the fruit, the fill line, the round figures and the cupboard.
- Odd and huge typed amounts, fast typing, a double click on Done, two tabs, and going Back to a page that another tab had changed.
- Full storage, which the page reports, and a save that's cut short, which opens an empty form without a word.
- A 340 px phone, printing from dark mode, and 100 kg in a 1 L pan. With 1,740 boils, a tick takes 0.2 s, and printing takes a minute.

### For the owner to decide

Each of these follows from a rule or a gap that README.md names, but could hurt her. The worst is first.

1. **Fruit that's in the freezer can be counted as used.** Quince jelly from 4 kg, with guessed juice, 1.5 kg of sugar, twenty 250 ml jars and a 6 L pan, says to simmer 2 kg and freeze 2 kg. Press "My juice has dripped", type 2000, and go to the plan without pressing "I simmered 2 kg". It says 4 kg used and 0 g set aside, and the freezer note has gone. Should she have to answer that question?
2. **A jam's headroom relies on a step that its method doesn't give.** The level assumes that half of the water has gone before the sugar goes in. A marmalade's method says so, but a jam's only says to simmer until soft. Take 2 kg of destalked blackcurrants, 5 kg of sugar, twenty 370 ml jars and a 5 L pan filled to 45%. Boil 2 has 1.052 kg of fruit, 1.32 kg of sugar and 630 ml of water, and shows "2.192 L of 5 L". If no water goes, as under a lid, that's 2.507 L by the page's own ratios, which is past the 2.25 L line and over half of the pan.
3. **Jars that are "enough" can leave a whole boil in a dish.** Take 3.4 kg of stoned plums for jam, 5 kg of sugar, four 1000 ml jars and a 3 L pan. Nothing is frozen, and no jar is filled. Four boils each put 790 ml in a jar for the fridge, and the fifth puts 790 ml in a dish. Nothing suggests smaller jars or a bigger pan.
4. **Getting more sugar can send fruit to the freezer.** In case 3, tick two boils, and then raise the sugar from 3.92 kg to 6 kg. The rest is planned afresh, its boils go from 680 g to about 574 g, and she's to freeze 319 g. She may have weighed them out already.
5. **Unticking back past a change doesn't bring back the plan she had.** In case 3, tick boils 1 and 2, correct boil 2 to no jars, tick boil 3, and untick 3 and 2. Her cupboard is just as it was after boil 1, but the other boils are about 645 g in place of 680 g, and she's to freeze 139 g. The ticket only asked for the plan back on unticking "straight away", which works. README.md promised it without those words, and is corrected in the next commit.
6. **The freezer note can ask for sugar that she has.** Take 1.592 kg of stoned plums for jam, 1.273 kg of sugar, twelve 1000 ml jars and a 3 L pan, and tick boil 1. The plan says "The sugar runs short" and to freeze 1 g, while the Sugar step says "You have enough."
