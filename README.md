# Ripening the Fruit Stall

A market stall in the browser, written in Stet and drawn by WebGPU. As bananas, pears and apples turn, they give off a golden gas that ripens their neighbors, so waves of color and freckles cross the display. Customers come each morning for ripe fruit, twice a day a monkey follows his nose, and a cook has five special orders to be won. A day lasts about 45 seconds.

    stet run             # serves it at http://127.0.0.1:8080
    stet prove           # proves the claims
    stet test --scripts  # runs the tests, some of them in Chromium, and test/, which needs Python

## What you can do

You can just watch, since the stallholder restocks and covers the fruit herself. But she misses some orders. The chalkboard shows which are at risk: it forecasts four mornings, as they'll go if neither of you touches the stall.

- **Move** fruit by dragging it, or drag it off the display to throw it out.
- **Lay out** green bananas, pears, apples or oranges, for a coin each, in place of what's there.
- Spread a **cloth**, which holds the gas down and leads it along.
- Set a paper **bag**, for a coin, which traps the gas and stops the monkey. Bags that touch become one.
- Open a **gap**, which empties a tray, lets the breeze take its gas, and can't be crossed by the monkey.
- Tie a **ribbon**, which is free, to keep a fruit for the cook.
- **Undo** a slip, or a try that didn't help.

Point at a fruit to see when it will be ripe and when it will come to its best, or choose a morning to mark the fruit that comes ripe for it. A fruit counts for a morning if it's ripe as the stall opens at 07:00, or when any customer for its kind has their turn, whichever fruit they choose. Its caption and its mark are for the first such morning, and the stallholder goes by that too. Customers buy from under covers too. They pay 2 coins for ripe fruit and 4 for fruit at its best, which twinkles. A purse with less than 8 coins is made up at midnight. You can pause or hurry the clock, let the stallholder sleep, or start over. "How to play" lists the keys. Every stall has the same orders and weather, with six customers a day and eight on Saturday, the feast.

## The cook's orders

The cook has five special orders, which the chalkboard offers one at a time. Fill them all to win.

| Order | Wants, at their best | Days | Pays |
|-|-|-|-|
| 1 | 2 bananas | 2 | 25 |
| 2 | 3 pears | 2 | 35 |
| 3 | 2 apples, 2 oranges | 3 | 45 |
| 4 | 2 bananas, 2 pears | 5 | 65 |
| 5 | 2 of each kind | 2 | 100 |

- **An offer waits for ever.** Taking it costs 10 coins, which are never returned, and is refused with fewer. He comes at 11:00, that many days after the day that it's taken.
- **Ribbons** are tied and untied as a cloth is spread and lifted, but only on green fruit, while an order is taken, and on no more of a kind than it wants. The line under the tools says why one was refused. Tying or untying one counts as changing that tray.
- **A ribbon goes with its fruit,** and is free again if that's stolen or thrown out. Customers pass over ribboned fruit, even if they go short. The stallholder leaves its tray alone for as long as the ribbon is on, and doesn't count on it for a morning's orders. The gas, the ripening and the monkey take no notice.
- **When he comes,** he takes the fruit and pays only if all that he wants is ribboned and at its best, covered or not. A rosette then goes on the awning, and the next order is offered. Otherwise the ribbons come off, and the same order is offered again. The chalkboard says what happened, and why, until an order is next taken. "Full mornings" doesn't count him.
- **A taken order's card** gives his day, the ribbons still to tie, whether it will be filled, and what he'll find of each ribboned fruit, which it names by (row, column) from the top left. Like the mornings, that's how it will go if neither you nor the stallholder touches the stall, so it can change when she does. While her help is on, it says "It will be filled, unless the stallholder upsets it." With her off it says just "It will be filled.", and if you then touch nothing, it is.
- **A fruit's best time** is given if it's still to come, by the fourth morning's noon or by his visit if that's later.
- **After the fifth rosette,** confetti falls for the rest of the day, and the chalkboard says on which day it was won and how many orders were missed. The first Monday is day 1. The stall plays on, with no more offers.

## Undo

**Undo**, beside the tools, takes back your last move, and so do Z, Ctrl+Z and Cmd+Z. It's free, and returns any coins that the move cost. Pressing again goes further back, up to the last 20 moves. A held key undoes only one, and there's no redo.

- **A move** is one whole stroke from press to lift, one drop of a fruit, one use of a tool by X, or one Backspace. One that changed nothing isn't counted. The tool, the pace and the stallholder's switch aren't moves.
- **With a fruit in hand,** Undo only puts that back in its tray. In the middle of a stroke, it ends the stroke and takes back all of it so far.
- **The mornings, the cook's card and the captions follow.** The stallholder keeps off the move's trays only for as long as she would have without it.
- **Taking the cook's order can't be undone,** nor can any move before it.
- **Undo never turns the clock back.** It works while the clock runs, but the gas, the sales and the thefts stand, and no fruit becomes less ripe. One that was thrown out comes back older by the time that it was away, in which it took in no gas and gave off none.
- **Undo is for slips and tries,** so a move is beyond it, and so are those before it, once:
  - six hours have passed on the stall's clock. While that's paused, a move waits for ever;
  - or the monkey has given up a raid since the move, for want of anything in reach. A theft doesn't count.
- **A stroke counts from its first change,** even while it's still held. Within those two limits a bag is still refunded, and a fruit that's away still misses the gas.
- **A move is taken back whole, or not at all.** So it can't be, and nor can those before it, if:
  - a fruit that it laid, moved or ribboned has since left that tray, or the stallholder has changed what it would put back;
  - it tied or untied a ribbon on a fruit that's no longer green, or it would tie, untie or bring back a ribbon after the cook has been;
  - it cost coins, and the purse has since been made up at midnight, so that a refund would be a gain.
- **When there's nothing that it can take back,** the button is disabled and the keys do nothing. An undo is kept like any move, but the list of moves isn't, so a reload or a fresh start begins with nothing to undo.

## Coming back

- **The stall is kept in the browser,** with no Save button. A reload or a later visit finds it at the tick where it was left, with every move made, and it goes on exactly as it would have. No time passes while the page is closed. A fruit that was being dragged is in its old tray. The tool and the marked morning aren't kept.
- **Orders, ribbons, rosettes and misses are kept too,** and both fresh starts clear them. A stall that was kept before there was a cook opens as it was, with order 1 on offer.
- **It comes back paused,** with a line that says so until the clock is started.
- **A page that Back or Forward returns to is as after a reload:** the kept stall, paused, with its line and nothing to undo. Returning never replaces the kept stall with an older one. If the browser was refusing to keep that page's stall, and has held on to the page, it goes on with its own, paused, and with its moves still to undo.
- **"Start again"** gives just what a first visit does, and **"Start empty"** a bare stall. Each asks first, and replaces the kept stall.
- **If what's kept can't be read,** or is an impossible stall, the page opens as on a first visit, says so, and keeps the new stall in its place.
- **If the browser refuses to keep the stall,** you can play on, and the page says that it isn't being kept. A reload then finds the last one that was. So does a visit after the browser has crashed, which can lose it a minute of saves.
- **Only one stall is kept.** Two tabs each play their own, and the one that changed last is kept, whole. Opening or closing a paused tab isn't a change, but a running clock is.

## The rules

These are **proved**:

- **Every unit of gas released is in the stall or has blown away.** What's counted as released is exactly what the fruit gave off, each in its own tray, and arranging the stall changes no gas.
- **Gas goes only to the next tray or out of the stall,** once a tick, in that day's breeze. No tray is asked for more than it holds. The breeze pushes gas only downwind, and never into a bag or out from under a bag or a cloth. The harder it blows, the larger the share that it takes from a gap or a bare tray.
- **Fruit never becomes less ripe,** whether time passes, it's moved or covered, or a move is undone. Each tick of the clock ages every fruit in the stall exactly once, and one that Undo brings back is older by just the ticks that it missed.
- **Each piece responds only to its own age and exposure.** Two of a kind that match in both are equally ripe, and give off the same gas. A tick changes a fruit according to the gas in its own tray, and by nothing else. Moving or covering it changes neither its age nor its exposure, and a ribbon makes no difference to its ripeness or its gas.
- **A fruit leaves only by being sold, stolen or thrown out,** or by undoing the move that laid it. The customers, the cook and the monkey gain just as many as the stall loses to them.
- **A press takes only the fruit that you aim it at.** It acts only on the tray that's pointed at, and pointing alone changes nothing. A gap or a new fruit clears only its own tray. Cloths, bags and ribbons lose no fruit, and Move loses only one that's dropped off the display. Backspace throws out the fruit in hand, or with an empty hand the one that's pointed at.
- **The monkey picks the reachable fruit with the strongest scent,** and takes no other. A fruit's scent is the gas in its tray. It's reachable if it isn't in a bag, and any route of hops leads there from where he is without crossing a bag or a gap. His search misses no such route, and he makes only such hops. On the way, he's after a fruit that was the strongest within the last hour, and he gives up only when nothing is in reach. He sets out at noon and at nine, or as soon after as he has finished the last raid. Only one raid can be kept waiting.
- **Customers are sold only ripe fruit** of the kind that they asked for, and no more than they asked for. They pay its price for each. None ever gets a ribboned fruit, and nobody is refused at their turn while the stall has what they want without a ribbon.
- **An order is filled whole or not at all, and is paid once.** At his time, and at no other, the cook takes the ribboned fruit and pays that order's price, if all that he wants is ribboned and at its best. That gives one rosette. Otherwise he takes and pays nothing, the ribbons come off, and it counts as one miss. He never takes other fruit. How many of each kind an order wants comes from the code's own table, which is only tested against the one above.
- **Taking an order costs 10 coins,** and is refused just when there are fewer, one is taken already, or all five are filled. He's then due at 11:00, after that order's days.
- **A ribbon is tied or untied just when the rules above allow it,** and costs nothing. There are never more on a kind than the taken order wants, and none without one. It goes with a fruit that's moved or covered, and time takes none off before he comes, though the monkey may take the fruit. Only the player ties one or takes an order.
- **The stallholder throws out only spoiled fruit.** She never touches a ribboned fruit's tray, and touches nothing while her help is switched off. She keeps off a tray that you've changed for three days, and only Undo can shorten that. Whether it shortens it rightly is only tested.
- **A move is taken back whole, or not at all.** If the clock hasn't moved since, that leaves the fruit, covers, ribbons and purse just as they were before the move. It never changes the clock, the gas, the monkey, the customers or the cook. With a fruit in hand, Undo only puts that back. At most 20 moves are remembered, and straight after an order is taken, none can be undone. That each press takes back one move when it should, and does nothing more, is only tested.
- **Undo returns just the coins and the fruit that the move took,** so moves and undos alone can't make a coin or a fruit. If the clock runs in between, a player can still come out ahead, within Undo's two limits.
- **No move is undone once it's six hours old, or the monkey has given up a raid since.** Both count from a stroke's first change. That a move can still be undone until then is only tested.
- **Eight customers come on a Saturday, and six on any other day.** The calendar's feast is that Saturday.
- **Pause stops the clock.** A frame at the paused pace changes nothing in the market, and brings the next tick no nearer.
- **A kept stall that's read back is the very one that was written,** in every part. The page then works out the forecast afresh.
- **A stall that breaks the rules is never loaded,** whatever text is kept. This is **checked on every load**: its gas adds up, no fruit lies on a gap or in two trays, no basket holds what its customer wouldn't buy, there's no ribbon that the order doesn't allow, the counts are in range, and the cook's day, rosettes and misses fit the calendar.
- **Neither fresh start happens without a yes.**

**The proofs stop** short of the page. They cover site/src/rules, `Session`, `Hand`, `History` and the kept text. The page can't go round those to take a fruit or put one back, age the stall or change the gas, but that it passes on the right gesture for each click or key is only tested. "Start again" and "Start empty" replace the whole session. A kept stall that has been edited into another possible one is played as it stands. The claims use the code's own rates, calendar and formula for the gas that a fruit gives off, so those numbers are only tested too. The proofs don't rule out a hang or a crash. Each tick is proved to end, but the loop that runs a frame's ticks isn't, and that no count overflows is **checked at run time**.

These are **only tested**:

- How fast the gas spreads and escapes, against a plain model, and that the chalkboard's arrow and the picture's breeze point the way that it goes.
- That fruit does ripen, sooner in gas, and in waves, and how much gas each kind gives off.
- That the monkey gets to a fruit, by a shortest way and without dithering, and gets home.
- That each customer has a turn, which fruit they choose, and that the forecast's orders and dates come true, and don't shift when it's made again.
- That what the cook's card says comes true, as do the best times, against the market itself run a tick at a time. So are its warning about the stallholder, and the words for a refused ribbon, a miss and the win.
- That a stall which takes no order plays as it did before there was a cook, and that one kept from then opens. site/src/testing/kept_before_the_cook.json is such a stall, as that program wrote it.
- That the stallholder keeps the stall stocked, and takes your trays back after the three days.
- That Undo goes back through the moves in order, and skips those that changed nothing, against a stack of whole sessions. So are the other ways in which it's too late for a move, that moves from before an order stay beyond it, that there's no refund once the purse has been made up, that the stallholder gets back the move's trays and no others, and that the chalkboard follows.
- That every tick, move and undo is kept, that a stall which came from play is never refused as impossible, the notices, what two tabs do, and what Back and Forward do.
- That each frame runs at the pace that the buttons and keys set, how fast Play and Fast are, and that the chalkboard's feast is the day of the crowd.
- That a stroke acts on every tray that it passes over, even by a corner, and on no other. It's compared with exact geometry, to a hundredth of a tray.
- The mouse, the keys and touch. If several fingers are down, only the last to land counts. Only the arrow keys repeat when they're held. Lifting the left button ends a stroke or drops a fruit there and then, whatever other buttons are down. The browser's menu ends a stroke, and so does an arrow key unless a fruit is in hand.
- The chalkboard and the picture. The page's tests read pixels for the fruit, the covers, the haze with its wisps and motes, the people and the monkey, and the ribbons, rosettes and confetti. They use a software GPU, simulated fingers and a simulated menu, and it hasn't been run on a real GPU or phone.

## The code

It's all in site/src. rules/ has the world, with no drawing: start at stall.stet, and then market.stet. cook.stet has the special orders. session.stet runs it against the clock, hand.stet turns gestures into moves, and history.stet remembers those for Undo, as the steps of rules/step.stet. kept.stet writes a session as text and reads it back, and game.stet keeps that in the browser. `Session` is a saved type, so after changing it or any type in it, run `stet accept` and commit saved/. scene/ draws it, with no images: each shape is painted by a shader from its distance to the pixel. panel/ is the chalkboard.

The page uses Stet's look, icons, dialog, tooltips and shortcuts. It leaves out extra/data_table, since the mornings are four buttons and the cook's card a short list, with nothing to sort or filter, and toasts, since its notices should stay until they stop being true, and the page can't take a toast back. It uses `Storage` and not storage.slot, since a slot is the same in every tab, and here each tab has its own stall.
