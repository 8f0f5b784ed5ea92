# Reviews

## 2027-01-09, of 9177aec, after Undo was added

**No bug was found.**

### What was tried

- **The built page in Chromium,** with a software GPU, at 1280 by 760 and at phone size. Z, Ctrl+Z and Cmd+Z, also with Caps Lock, a Russian layout, the focus on the switch or on the disabled button, and the help open. Z held down, and Enter or Space held on the button. Z in the middle of a drag, a stroke that leaves the canvas and comes back, a finger's stroke, a double tap on Undo, a slip undone while the clock runs, a reload, and a declined fresh start.
- **24 random games of 900 gestures each,** given straight to the hand, with keys, undos, orders and ticks falling in the middle of strokes. No fruit became less ripe or lost a tick of age, Undo acted just when it was enabled, and every stall could be kept and read back. In spot checks, the mornings, the card's verdict and the best times matched a fresh forecast.
- **Ten weeks untouched.** The monkey stole on all 140 raids, and the stall could be read back each week.
- **Two tabs, and a kept stall that's cut short.**

Not tried: a real GPU, phone or Mac, or any browser but Chromium.

### For the owner to decide

README.md gives each of these as the rule, so none is counted as a bug, but each could hurt a player. All begin with the opening stall, and a tray is (row, column). The first three were run through the hand, and the others in a test's browser tab.

1. **One tick can put a slip beyond Undo, which is the loss that the ticket asks to prevent.** The button just goes gray, with no reason given.
   - Take order 1 and play to Monday 23:50, when there are 65 coins. Sweep Orange over the whole display, which replaces the fruit until the purse is empty. At 00:00, under half a second later, the purse is made up to 8 and Undo is disabled. Should 8 coins from the grower cost the player the whole stall?
   - At Monday 06:50, sweep Gap along row 2, and then drag (1, 2) onto (1, 3). At 07:00 a customer buys apples, and Undo is disabled, so the twelve bananas are gone too.
2. **With the clock running, Undo does leave a player better off.** The ticket's "No mix of moves and undos gains the player a coin or a fruit" holds only in the sense that Undo returns no more than the move took. This is README.md's open question.
   - With the stallholder off, sweep Gap over the whole display at Monday 11:50, and undo at 12:20. At 20:00 there are 54 fruit and none stolen, against 53 and one stolen without those moves. Both have 92 coins.
   - After "Start empty", lay twelve bananas and bag them, which leaves 36 coins. Two undos at Wednesday 00:00 return all 24, though the bags have kept the monkey off for three raids.
3. **Throwing a fruit out and undoing it later keeps it out of the gas, for free.** With the stallholder off, throw out the pear at (3, 6) at Monday 06:00, and undo at Tuesday 06:00. It's green, where left alone it's ripe and freckled. A ribboned fruit can be held back for the cook in the same way.
4. **A move in a forgotten tab replaces the kept stall without a warning, even if it's undone.** Open two paused tabs. In the first, take order 1 and bag two trays, which leaves 28 coins. In the second, move a fruit and press Z. Reload the first: it has 40 coins and no order, and says "Your stall is as you left it".
5. **A kept stall that can't be read is overwritten as the page opens.** There's a notice, but no copy is left to recover. No stall that came from play was refused.

## 2027-01-09, of d9c1713, a second review of the same code

**Two bugs were found.** The first loses a player's work, and the second is slight. A tray is (row, column), and each case begins with the opening stall.

### Bugs

1. **The browser's Back button replaces the kept stall with an older one, with only one tab open.**
   - **Input.** Open the page, and leave the clock running. In the same tab, go to another site, and then to the stall's address again. Take order 1 and bag (1, 1) and (1, 3), which leaves 28 coins. Press Back twice, touch nothing, and reload.
   - **Right answer.** The order, both bags and 28 coins, paused. README.md says that a later visit finds the stall "with every move made", and that "It comes back paused". Its one exception is for two tabs.
   - **What it did.** Back showed the first visit's stall, with its clock running and no notice, and a second and a half later that was the kept one. The reload had no order and neither bag, and said "Your stall is as you left it, and paused". Nothing brings the later stall back. If the first visit was left paused, Back still shows its old stall, but doesn't by itself replace the kept one.
   - Seen in Chromium, both from `stet run` and from the built site. Unlike point 4 above, it takes no second tab and no move.
2. **A stroke goes on after the mouse's left button is lifted, if the middle one is down.**
   - **Input.** Pause, and choose Gap. Press the left button on (2, 1), press the middle one too, and lift the left. Move to (2, 5), and lift the middle one.
   - **Right answer.** One gap, at (2, 1), since a stroke runs "from press to lift", and the middle button makes none by itself.
   - **What it did.** It opened five gaps, from (2, 1) to (2, 5), and threw out their bananas. Undo took them back.

### For the owner to decide

1. **The stallholder, who helps by default, can spoil an order that the card said would be filled.** README.md warns of it, but the card doesn't. Take order 1 at Monday 06:00, ribbon (5, 9) and (5, 10), and press Fast. "It will be filled" changes five times with no move by the player, and the cook finds one banana past its best, so the 10 coins are lost. In three scripted games with her helping, 4 of 12 such plans missed. Should the card say that she may change it?
2. **A caption can say that a fruit misses a morning on which it's for sale.** The pear at (3, 11) "misses the next four mornings", but it's ripe from Wednesday 08:30, before both of that day's pear customers, who choose other pears. Likewise (3, 4) is dated Tuesday, and is ripe from Monday 07:10. Fruit that ripens after 07:00 counts for that morning only if it's bought. A test expects this, but README.md and the help don't say so.
3. **With a fruit picked up by X, the Undo button can take back an earlier move.** Spread a cloth on (6, 1), press 1 for Move, point the mouse at (2, 2), press X, and click Undo. The mouse lets go of the fruit as it leaves the picture, so the click removes the cloth, and there's no redo. The ticket says that with a fruit in hand, Undo only puts that back.
4. **On a small phone, the caption can hide the top row.** Take order 1, and ribbon (2, 10). The caption covers nearly all of row 1 at 320 by 568, and half of it at 360 by 640. It's clear of it at 375 wide and more, held upright.

### What else was tried

- **The cook's orders, by scripted play.** With the stallholder asleep, one game won all five by ordinary moves, on day 17 with one miss, and the card was right each time. With her helping, three games were played for 10 to 13 days, and not to the end. In all four, the stall was written and read back every two hours, and was never refused or changed.
- **The dialogs.** Enter or Space held on either fresh start never gives a yes, and at nine window sizes the yes button isn't where a double tap would land. Keys and a click outside don't reach the stall while one is open.
- **Other input.** A pen, the number pad, AZERTY's digits with Shift, and X, P, F and 1 with Ctrl or Alt. Resizing the window in mid-stroke sweeps the trays that slide under the pointer.
- **A browser that blocks storage.** The page plays on, and says that the stall isn't being kept.
- **Speed,** on Fast with drawing off. 95% of frames took under 45 ms, and under 70 ms with the processor slowed four times.

Not tried: a real GPU, mouse or phone, or any browser but Chromium. All input was sent through its debugging protocol.
