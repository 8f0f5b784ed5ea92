# Ripening the Fruit Stall

This is a game for the browser, written in Stet. As bananas, pears and apples turn, they give off a golden gas that ripens their neighbors. You steer it with cloths, bags and gaps, to bring each fruit to its best on the right day. Customers come each morning, a monkey follows his nose, and you win by filling a cook's five special orders. You can also just watch the stallholder run the stall, though she misses some orders.

## Running it

    stet run             # serves it at http://127.0.0.1:8080
    stet prove           # proves the claims
    stet test --scripts  # runs the tests, which need Chromium and Python

It needs a browser with WebGPU, such as a recent Chrome. It has only been tried in Chromium with a software GPU, and never on a real GPU or phone.

### A first game

A tray is named by (row, column), counting from 1 at the top left.

1. Open the page and press **Pause** before Monday 23:00, which takes about half a minute to come. If you're too late, **Start again** goes back to Monday morning.
2. Switch off **The stallholder helps**.
3. Press **Take for 10 coins** on the cook's card. He wants two bananas at their best on Wednesday at 11:00.
4. Choose **Ribbon**, and click the green bananas at (2, 10) and (5, 10). The card now says "It will be filled."
5. Press **Fast**. On Wednesday at 11:00 he pays you 25 coins, and your first rosette goes on the awning.

## The rules

### The fruit and the gas

- A day lasts about 45 seconds, or a third of that at Fast, and passes in ticks of ten minutes. Every stall has the same customers and weather.
- Each fruit ages with every tick, and never becomes less ripe. Its ripeness, and the gas that it gives off, depend only on its kind, its age and the gas that it has taken in from its own tray.
- Every unit of gas released is in the stall or has blown away. Each tick it moves only to the next tray or out of the stall, and arranging the stall changes none of it.
- The day's breeze pushes gas downwind, but never into a bag, or out from under a bag or a cloth. The harder it blows, the more it takes from a gap or a bare tray.
- A fruit leaves only by being sold, stolen or thrown out, or by undoing the move that laid it.

### The tools

| Tool | What it does | Coins |
|-|-|-|
| Move | It drags a fruit to change places with what's in another tray, or off the display to throw it out. | 0 |
| Banana, Pear, Apple, Orange | It lays a green fruit in place of what's there. | 1 |
| Cloth | It holds the gas down and leads it along. | 0 |
| Bag | It traps the gas and stops the monkey. Bags that touch become one. | 1 |
| Gap | It empties a tray, lets the breeze take its gas, and stops the monkey. | 0 |
| Ribbon | It keeps a fruit for the cook. | 0 |

- A press acts only on the tray that you point at, and a stroke on every tray that it passes over, even by a corner. A stroke of cloths, bags, gaps or ribbons that starts on one takes them away.
- A stroke or a drag ends as the left button lifts, whatever other buttons are down. The browser's menu ends it too, and so does an arrow key unless a fruit is in hand. Of several fingers, only the last to land counts.
- "How to play" lists the keys, of which only the arrows repeat. Backspace throws out the fruit in hand, or else the one that you point at.
- A purse with less than 8 coins is made up to 8 at midnight.

### The customers and the forecast

- Six customers come each morning, and eight on Saturday, the feast. Each buys only ripe fruit of the kind and number that they asked for, covered or not, and isn't refused while the stall has some without a ribbon. They pay 2 coins a fruit, or 4 for one at its best, which twinkles.
- The chalkboard forecasts four mornings, as they'll go if neither you nor the stallholder touches the stall. The cook's card and the captions assume the same, and all of them follow each move or undo.
- A fruit counts for a morning if it's ripe as the stall opens at 07:00, or at the turn of any customer for its kind, whichever fruit they choose. The first such morning is the one that its caption gives, that marks it when you choose that morning, and that the stallholder goes by.
- Point at a fruit to see its caption. That also says when it will come to its best, if that's by the fourth morning's noon, or by the cook's call if that's later.

### The monkey and the stallholder

- The monkey sets out at noon and at nine, or as soon after as he has finished his last raid. Only one raid can be kept waiting.
- He takes the reachable fruit with the strongest scent, which is the gas in its tray. A fruit is reachable if it isn't in a bag and he can hop there without crossing a bag or a gap. On the way he's after one that was the strongest within the last hour, and he gives up only when nothing is in reach.
- The stallholder restocks and covers the fruit while her help is switched on, and throws out only what has spoiled. She keeps off a tray for three days after you've changed it, even by tying or untying a ribbon.

### The cook's special orders

| Order | Wants, at their best | Days | Pays |
|-|-|-|-|
| 1 | 2 bananas | 2 | 25 |
| 2 | 3 pears | 2 | 35 |
| 3 | 2 apples, 2 oranges | 3 | 45 |
| 4 | 2 bananas, 2 pears | 5 | 65 |
| 5 | 2 of each kind | 2 | 100 |

- The orders are offered one at a time, and an offer waits for ever. Only you can take one. That costs 10 coins, which are never returned, and is refused with fewer. He calls at 11:00, that many days after the day that it's taken.
- Only you tie and untie ribbons. That's allowed only on green fruit, while an order is taken, and on no more of a kind than it wants. The line under the tools says why one was refused.
- A ribbon goes with its fruit, and is free again if that's stolen or thrown out. Customers pass over ribboned fruit even if they go short, and the stallholder neither touches its tray nor counts on it for a morning. The gas, the ripening and the monkey take no notice.
- The card gives his day, the ribbons still to tie, what he'll find of each ribboned fruit, and whether the order will be filled. A plain "It will be filled." comes true if you touch nothing. While the stallholder helps, the card adds "unless the stallholder upsets it".
- He takes the ribboned fruit, covered or not, and pays only if all that he wants is ribboned and at its best. You then get a rosette and the next offer. Otherwise he takes nothing, the ribbons come off, and the order counts as missed and is offered again. The card says what happened, and why, until an order is next taken. "Full mornings" doesn't count him.
- After the fifth rosette, confetti falls for the rest of the day, and the stall plays on with no more offers. The card gives the misses and the day of the win, counting the first Monday as day 1.

### Undo

The Undo button, Z, Ctrl+Z and Cmd+Z take back your last move and return its coins, up to 20 moves back. Undo is free, there's no redo, and the button is disabled when there's nothing that it can take back.

- A move is one whole stroke, one drop of a fruit, one use of a tool by X, or one Backspace, provided that it changed something. The tool, the pace and the stallholder's switch aren't moves.
- With a fruit in hand, Undo only puts that back. In the middle of a stroke, it ends the stroke and takes back all of it so far.
- Undo never turns the clock back, so the gas, the sales and the thefts stand. A fruit that was thrown out comes back older by the time that it was away, in which it took in no gas and gave off none. The stallholder keeps off the move's trays only for as long as she would have without it.

A move is taken back whole or not at all. It's beyond Undo, along with those before it, once any of these has happened since its first change, even if the stroke is still held:

- Six hours have passed on the stall's clock. While that's paused, a move waits for ever.
- The monkey has given up a raid. A theft doesn't count.
- One of the cook's orders has been taken, which itself can't be undone.
- The purse has been made up at midnight, and the move cost coins.
- A fruit that it laid, moved or ribboned has left that tray, or the stallholder has changed what it would put back.
- A fruit whose ribbon it tied or untied is no longer green, or the cook has been and it would tie, untie or bring back a ribbon.

### The kept stall

- The browser keeps the stall after every tick, move and undo, with the cook's orders, ribbons, rosettes and misses. It doesn't keep the tool, the marked morning or the moves to undo. A fruit that was being dragged is kept in its old tray.
- A reload, a later visit, Back or Forward opens the kept stall, even one from an earlier release. It's paused, with a line that says so until the clock is started, and it goes on exactly as it would have. No time passes while the page is closed, and returning never replaces the kept stall with an older one.
- Only one stall is kept. Two tabs each play their own, and the one that changed last is kept, whole. Opening or closing a paused tab isn't a change, but a running clock is.
- **Start again** gives just what a first visit does, and **Start empty** a bare stall with 60 coins, paused at Monday 15:00. Each asks first, replaces the kept stall, and leaves nothing to undo.
- If what's kept can't be read, or is an impossible stall, the page says so, opens as on a first visit, and keeps the new stall in its place.
- If the browser refuses to keep the stall, the page says so and you can play on. A reload then finds the last one that was kept. If the browser has held on to the page, Back or Forward goes on with that page's own stall, paused, and with its moves still to undo.

## Known limits

- One tick can put a slip beyond Undo, as when a customer buys a fruit that you moved or the purse is made up. The button then goes gray with no reason given.
- With the clock running, Undo can leave you ahead within its limits, since a bag is still refunded and a fruit that's away misses the gas.
- If you pick a fruit up with X and then click Undo, the mouse lets go of the fruit as it leaves the picture, so the click takes back an earlier move. Z doesn't do this.
- A move in a forgotten tab replaces the kept stall without a warning, even if you undo it.
- No copy is left of a kept stall that couldn't be read, and a browser that crashes can lose a minute of saves.
- On an upright phone that's under 375 pixels wide, a long caption can hide the top row.
- Resizing the window in the middle of a stroke can sweep the trays that slide under the pointer.

## How sure each rule is

| Subject | Proved | Only tested |
|-|-|-|
| Gas | It all adds up, and goes only where the rules allow. | How fast it spreads and escapes matches a plain model. |
| Fruit | It ages once a tick, never becomes less ripe, and responds only to its own age and exposure. It leaves only as the rules say. | It does ripen, sooner in gas and in waves, and each kind gives off its own amount. |
| Tools | A press changes only its own tray, and loses no fruit but the one that it's aimed at. | A stroke reaches just the trays on its way. The mouse, keys and touch work. |
| Clock | Pause stops it. | Play and Fast go at their speeds. |
| Customers | The right number come, and each is sold just what the rules say, at its price. | Each has a turn, and chooses the best fruit first. |
| Monkey | He sets out on time, hops only where he may, and takes only the strongest scent in reach. | He gets there by a shortest way, and gets home. |
| Stallholder | She throws out only spoiled fruit, keeps off your trays and the ribbons, and does nothing when switched off. | She keeps the stall stocked, and takes your trays back. |
| Cook | Orders are taken, and ribbons tied, just when the rules allow. An order is filled whole or not at all, and is paid once. | How many of each kind he wants matches the table above. |
| Undo | A move goes back whole, with just its coins and fruit, and exactly if the clock hasn't moved. The clock and the gas stand. None goes back after six hours, a raid given up or an order taken, and no coin after the purse is made up. | Each press takes back the right move whenever it should. The other reasons for being too late hold, and the stallholder gets the right trays back. |
| Kept stall | What's read back is the very stall that was written. No fresh start happens without a yes. | Every change is kept, and no stall from play is refused. Old stalls, two tabs, Back and Forward work. |
| What's shown | Nothing is proved. | The forecast, the card and the captions come true, and the chalkboard and the picture match the stall. |

Two things are **checked as it runs**:

- Every load refuses an impossible stall. Its gas has to add up, no fruit may lie on a gap or in two trays, and no basket may hold what its customer wouldn't buy. Its ribbons have to suit the order, its counts be in range, and its dates fit the calendar. A stall that has been edited into another possible one is played as it stands.
- No count overflows.

The proofs stop short of the page. They show that it can't go round the rules to take a fruit or put one back, age the stall or change the gas, but not that it passes on the right gesture. The claims use the code's own rates, calendar and formula for a fruit's gas, so those numbers are only tested. Each tick is proved to end, but a hang or a crash elsewhere isn't ruled out.

## Where to start in the code

It's all in site/src, and reads best in this order.

| Path | What's there |
|-|-|
| rules/ | This is the world, with no drawing. Start at stall.stet, and then market.stet. |
| session.stet | It runs the market against the clock, and has the player's moves. |
| hand.stet, history.stet | They turn gestures into moves, and remember those for Undo. |
| kept.stet | It writes a session as text, and reads it back. |
| game.stet | It holds the page's state, begins each visit, and keeps the stall in the browser. |
| app.stet, canvas.stet | They are the page with its claims, and the canvas with its frames. |
| panel/ | This has the chalkboard, the keys and the pointer. |
| scene/ | It paints the picture with shaders, and no images. |
| testing/ | This has the helpers that several files of tests share. |

In the code, an *order* is the customers', and the cook's is a *special*. A *visit* is the player's `Session`, and the cook's coming is a *call*. `Session` is a saved type, so after changing it or any type in it, run `stet accept` and commit saved/.

The page uses Stet's look, icons, dialog, tooltips and shortcuts. It leaves out extra/data_table, since it has nothing to sort or filter, and toasts, since a notice should stay until it stops being true. It uses `Storage` and not storage.slot, since a slot is the same in every tab.
