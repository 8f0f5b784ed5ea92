# Reviews

## 2027-01-09, of 9177aec, after Undo was added

**No bug was found.**

### What was tried

- **The built page in Chromium,** with a software GPU, at 1280 by 760 and at phone size. Z, Ctrl+Z and Cmd+Z, also with Caps Lock, a Russian layout, the focus on the switch or on the disabled button, and the help open. Z held down, and Enter or Space held on the button. Z in the middle of a drag, a stroke that leaves the canvas and comes back, a finger's stroke, a double tap on Undo, a slip undone while the clock runs, a reload, and a declined fresh start.
- **24 random games of 900 gestures each,** given straight to the hand, with keys, undos, orders and ticks falling in the middle of strokes. No fruit became less ripe or lost a tick of age, Undo acted just when it was enabled, and every stall could be kept and read back. In spot checks, the mornings, the card's verdict and the best times matched a fresh forecast.
- **Ten weeks untouched.** The monkey stole on all 140 raids, and the stall could be read back each week.
- **Two tabs, and a kept stall that's cut short.**

Not tried: a real GPU, phone or Mac, or any browser but Chromium.

### For the owner to decide

README.md gives each of these as the rule, so none is counted as a bug, but each could hurt a player. All begin with the opening stall, and a tray is (row, column). The first three were run through the hand, and the others in a test's browser tab.

1. **One tick can put a slip beyond Undo, which is the loss that the ticket asks to prevent.** The button just goes gray, with no reason given.
   - Take order 1 and play to Monday 23:50, when there are 65 coins. Sweep Orange over the whole display, which replaces the fruit until the purse is empty. At 00:00, under half a second later, the purse is made up to 8 and Undo is disabled. Should 8 coins from the grower cost the player the whole stall?
   - At Monday 06:50, sweep Gap along row 2, and then drag (1, 2) onto (1, 3). At 07:00 a customer buys apples, and Undo is disabled, so the twelve bananas are gone too.
2. **With the clock running, Undo does leave a player better off.** The ticket's "No mix of moves and undos gains the player a coin or a fruit" holds only in the sense that Undo returns no more than the move took. This is README.md's open question.
   - With the stallholder off, sweep Gap over the whole display at Monday 11:50, and undo at 12:20. At 20:00 there are 54 fruit and none stolen, against 53 and one stolen without those moves. Both have 92 coins.
   - After "Start empty", lay twelve bananas and bag them, which leaves 36 coins. Two undos at Wednesday 00:00 return all 24, though the bags have kept the monkey off for three raids.
3. **Throwing a fruit out and undoing it later keeps it out of the gas, for free.** With the stallholder off, throw out the pear at (3, 6) at Monday 06:00, and undo at Tuesday 06:00. It's green, where left alone it's ripe and freckled. A ribboned fruit can be held back for the cook in the same way.
4. **A move in a forgotten tab replaces the kept stall without a warning, even if it's undone.** Open two paused tabs. In the first, take order 1 and bag two trays, which leaves 28 coins. In the second, move a fruit and press Z. Reload the first: it has 40 coins and no order, and says "Your stall is as you left it".
5. **A kept stall that can't be read is overwritten as the page opens.** There's a notice, but no copy is left to recover. No stall that came from play was refused.
