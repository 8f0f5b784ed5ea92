# Ripening the Fruit Stall

A market stall in the browser, written in Stet and drawn by WebGPU. As bananas, pears and apples turn, they give off a golden gas that ripens their neighbors, so waves of color and freckles cross the display. Customers come each morning for ripe fruit, and twice a day a monkey follows his nose. A day lasts about 45 seconds.

    stet run     # serves it at http://127.0.0.1:8080
    stet prove   # proves the claims
    stet test    # runs the tests, some of them in Chromium

## What you can do

You can just watch, since the stallholder restocks and covers the fruit herself. But she misses some orders, and the chalkboard shows which: it forecasts four mornings, as they'll go if nobody touches the stall.

- **Move** fruit by dragging it, or drag it off the display to throw it out.
- **Lay out** green bananas, pears, apples or oranges, for a coin each, in place of what's there.
- Spread a **cloth**, which holds the gas down and leads it along.
- Set a paper **bag**, for a coin, which traps the gas and stops the monkey. Bags that touch become one.
- Open a **gap**, which empties a tray, lets the breeze take its gas, and can't be crossed by the monkey.

Point at a fruit to see when it will be ripe, or choose a morning to mark the fruit that comes ripe for it. Customers buy from under covers too. They pay 2 coins for ripe fruit and 4 for fruit at its best, which twinkles. A purse with less than 8 coins is made up at midnight. You can pause or hurry the clock, let the stallholder sleep, or start with an empty stall. "How to play" lists the keys. Nothing is saved, and every visit has the same orders and weather.

## The rules

These are **proved**, of the whole numbers in site/src/rules:

- **Every unit of gas released is in the stall or has blown away.** What's counted as released is exactly what the fruit gave off, and arranging the stall changes no gas.
- **Fruit never becomes less ripe,** whether time passes or it's moved or covered.
- **Each piece responds only to its own age and exposure.** Two of a kind that match in both are equally ripe. A tick changes a fruit according to the gas in its own tray, and nothing else changes it.
- **The monkey picks the reachable fruit with the strongest scent,** and takes no other. A fruit's scent is the gas in its tray. It's reachable if it isn't in a bag, and any route of hops leads there from where he is without crossing a bag or a gap. His search misses no such route, and he makes only such hops.
- **Customers are sold only ripe fruit** of the kind that they asked for, and no more than they asked for. Nobody is refused at their turn while the stall has what they want.

These are **only tested**:

- Which way the gas goes and how fast, and that no tray is asked for more than it holds. That last is also checked at every move.
- That fruit does ripen, sooner in gas, and in waves.
- That the monkey gets to the fruit that he picks, by a shortest way, and gets home.
- That each customer has a turn, what they pay, and that the forecast comes true.
- The stallholder, the tools, the chalkboard and the picture. The page's tests read pixels for the fruit, the covers, the haze, the people and the monkey. They use a software GPU, and it hasn't been run on a real one.

## The code

It's all in site/src. rules/ has the world, with no drawing: start at stall.stet, and then market.stet. session.stet runs it against the clock, and hand.stet turns gestures into moves. scene/ draws it, with no images: each shape is painted by a shader from its distance to the pixel. panel/ is the chalkboard.

The page uses Stet's look, icons, dialog, tooltips and shortcuts. It leaves out extra/data_table, since the orders are four buttons with nothing to sort or filter, and toasts, since its one notice, of an empty purse, should stay for as long as it's true.
