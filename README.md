# Shops Open by Themselves

This is a game about a village that grows into a market town. You lay lanes, cottages and empty storefronts, but you have no say over what's sold. Shopkeepers choose their own corners and undercut each other, and colored catchments show who shops where. Your goal is to sustain all eight trades at once, from the baker to the telescope maker.

## Starting the game

The game is a web page of HTML and SVG, written in Stet. **Stet's pages are experimental,** and this one has only been tried in Chromium. With Node 22.15 or later, run this, and open http://127.0.0.1:8080.

    stet run --watch

## Your first few days

You begin in Two Banks, where a river runs between two hamlets and each has its own baker. Squares are given here as (column, row), counted from 1 at the top left.

1. The days pass by themselves, so watch for twenty seconds or so. Then press **Pause**.
2. Open **Valleys**, choose **Start this valley over**, and confirm with **Start over**. It's now day 2. Pim asks 10 coins for bread, and Tilly asks 9.
3. Pick **Lane**, and click the river at (10, 7), where the map says "Lay a lane here". That builds a footbridge, and the bakers become rivals.
4. Press **Next day** seven times, and watch the prices and the roofs change. On day 9 the gazette says, "Pim the baker can't pay the rent, and closes. Tilly has a monopoly."
5. Press it once more. On day 10 the gazette says, "Bram sets up as a barber, asking 9 coins."

From there, the advice beside the map says what to try next. There are three valleys to win, and a meadow with no limits.

## Playing

**To build,** pick a tool, and click or drag on the map. A lane over water is a footbridge. On the keyboard, the arrows move and Enter builds, and the **?** button lists the other keys. Undo takes back a piece of work, and turns the calendar back to just before it, with the trades' waits and the shops' moves.

**To see who shops where,** pick a trade's card along the top. Each shop's price tag hangs on its own front. If the trade has no shop, the roofs keep the pedlar's color, and an imagined tag lies on the lane and points at its storefront. Click any building to see its sums.

**When a shop is going to leave,** its keeper says so the day before. A shop that moves slides across the map, unless motion is reduced, and its open details follow it. The gazette's story ends with the price at the new corner.

**A card says "Buyout in 4 days"** in place of "No storefront" if some shop would give way, at today's prices and with today's empty storefronts. That shop is taken to weigh today's price, a coin less and a coin more. The count is ten less the days waited, and at least 1. The advice names the shop once that's the commonest trade in need.

## The rules

A shop's **takings** are its customers times its price. It **covers its rent** if they're at least the rent.

### Households

- **Each household buys where price plus walk is lowest.** The offer that it takes is a real one, and neither the pedlar nor any shop in reach beats it.
- **Each household is counted once per trade,** for the seller that it chose. The households are all the cottages on the map, once each.
- People keep to lanes and bridges, and each square of them costs a coin. The walk that's charged can really be walked, and there's no shorter one.
- A pedlar sells everything at the door, at a high fixed price. So every household always buys, and no shop asks more than he does. In a tie a shop beats the pedlar, and an older shop beats a newer one.
- A shop's catchment holds just the homes that buy there, and the ground from which a household would choose it. It carries a warning just when the shop doesn't cover its rent.

### Shops

- **A shop opens only if its customers cover its rent,** counting those who choose it that day at every shop's actual price.
- **Prices are whole coins, and change by at most one each day,** whether the shop moves or not.
- No two shops open on the same day, and each keeps its opening date and its color.
- A storefront that a shop leaves stays empty until the next day.

### A day

1. Rents fall due. A shop closes on its fifth missed rent in ten days, and no sooner.
2. The shops take their **price turns,** oldest first, each seeing the prices as they then stand. A shop shifts one coin toward the price that would take the most, or the lowest such price. But it stays put if that step would take it from covering its rent to missing it. A rival's price can still do that, so a price war can ruin a shop.
3. There's at most one event, which is the first of these that can happen. A trade that the town lacks opens, rarest first. Otherwise there's a buyout, or else a move for gain. Failing those, the rival who would cover the rent most times over opens.

### Moves and buyouts

These go by the prices and takings after that day's price turns.

- A shop weighs each empty storefront at its present price, a coin less and a coin more, but not at a price two coins from yesterday's. Its **best corner** is the storefront and price that would take most, provided that covers its rent. Other shops are counted at their present prices, and its old storefront is given up.
- A shop only ever moves to its best corner, and asks that price from the day that it arrives. So it covers its rent there that day. It keeps its name and its missed rents.
- A shop **moves for gain** if its best corner would take at least a fifth more than staying would, and it has been in its storefront for ten days or more. The oldest such shop goes.
- A trade **waits** on each day that the town lacks it and it could cover its rent in some storefront, taken or not. Any other day, or its opening, starts the count again. From its tenth day in a row it **bids,** unless it could cover its rent in a storefront without a shop, even one left that day.
- In a **buyout,** the rarest bidder goes first, and tries the storefronts where it could cover its rent, highest takings first. The shop there moves to its best corner if it has one, even for less. Otherwise it sells up, if another shop of its trade would then cover the rent. Otherwise it refuses, and the next storefront is tried, and then the next bidder.
- A buyout always leaves the outbid trade with a shop that covers its rent that day. Selling up is the only way that a day ends a shop that has just covered its rent.
- A tie between storefronts goes to the upper, and then to the left. Within one storefront the present price wins, and then the lower.

### Building and the goal

- Building never opens a shop, changes a price or passes a day. It changes one square. Clearing a storefront turns its shop out, and no other work does. Who moves in next is still up to the shopkeepers.
- Outside the meadow, there are never more cottages than settlers, or more bridges than the valley has timber for. Work within those limits, on ground that suits it, is never refused.
- A trade is **sustained** when, on each of seven days in a row, at least one of its shops has covered the rent. Each new one brings settlers, and no day takes settlers away.
- The charter comes on the first day when all eight trades are sustained, and no later day takes it away.
- The game keeps a town for each valley. Changing one leaves the others alone, and going back to a valley finds its town.

## What is proved, and what is only tested

### Proved

The four rules in bold under "Households" and "Shops" are the brief's, in SPEC.md, and the rest are choices that it left open. **All of "The rules" is proved, for every town,** except for three things that are only tested: that a shop keeps its name, that a new trade brings its number of settlers, and that towns are written to the browser and read back. The proofs stop here:

- They cover `Game.build`, `Game.advance` and `catchment.all_of`, which are what the page calls. **Nothing about what's drawn or written on the page is proved,** including the cards, the advice and the shopkeepers' names and words. Nor is it proved that the page passes those functions the right town or square.
- The clock, Undo and the browser's storage aren't proved, except that the page's `build` passes no day.
- They take the game's tables as given: what can be built on which ground, the rents, the pedlar's prices, the numbers of settlers and bridges, and the five, seven and ten days above. Tests check those by example.
- They say what a day does if it finishes, and not that it can't stop with an error. Only measuring the walks and choosing an offer are proved never to do that.

### Only tested

These are tested on random towns:

- Each day's event, the price of a shop that moves, each trade's wait and outlook, the shop that a card expects to give way, the price log and the shoppers' routes all agree with slow models.
- A trade that's "Opening soon" does open where it's shown, if nothing is built and no shop closes first.
- What a shopkeeper says of the next price, or of closing, moving or selling, is what the next day brings if nothing is built first.
- The gazette tells each opening, closing, move and sale as what it is. On the day of a move, it gives the same price as the tag and the chart.
- A newcomer's color differs from its seven nearest rivals'.
- The advice's headline is true of the town, in Two Banks.

These are tested by example:

- Each of the three valleys can be won.
- A newcomer's choice between two equally good corners, the names and the gazette's words are as expected.
- A save from the first version is read, and in it no trade has waited and no shop has moved.

These are tested on the page, in Chromium with simulated input:

- The tests play "Your first few days", and read back the roofs, tags, tables, cards, chart, routes and news. On the day of a move, the tag, the details, the chart and the gazette give the same price. A moving shop's slide was only checked by hand, since a test's browser skips transitions.
- They try reloads, two tabs, each dialog, interrupted drags and a phone, and pause two tabs at random. After each event, the game on the screen has to be the one that was saved last.
- Random drags and gestures agree with slow models, and each tool's pinch moves the map as Look's does.
- Work out of sight is tried at a zoomed frame's edge, at the window's edge, and under a notice or a tip. The map is moved under a press by the wheel, the window, the arrows and a longer date.
- Quick presses close the rules and the list of valleys, and start a valley over, with each building tool, by mouse and by finger. The charter is tried with Clear.
- In three layouts, the pointer reaches the buttons that lie under each tip but Redo's.
- The map fits 52 screens from 320 pixels up. On five of them, a finger swipes to each tool, Undo and Pause, zoomed in and not, and the town doesn't change.
- test/raw_input.mjs does what a page test can't. It drags out of the window, drags quickly round a corner on a busy page, and pinches out of a magnified page.

## Known limits

- A card and the advice don't foresee a price turn, or a rarer trade's bid. So a card can say "No storefront" on the eve of a sale, and the advice can expect a move from a shop that then sells up, because the corner would only pay at two coins from yesterday's price.
- A cut-off cottage hides the advice's warning of a buyout. The card still counts down, but names no shop.
- A move "to a better corner" may seem to gain nothing, since the fifth is measured after a price turn that you never see.
- A shop that moves may come to match a neighbor's color, and even its name.
- Undo goes back to an earlier town, so it can take away settlers or a charter, without asking. After a reload there's no Redo to bring them back.
- A dialog holds only its own tab's clock, so days pass behind it if another window is playing.
- A browser that's killed may lose the last minute of play, without saying so.
- A high-contrast theme hides the names of the chosen trade and tool.
- On an upright phone, notices can pile over the tools until they fade or are dismissed.

## The clock, tabs and saves

- If your last choice of pace was Pause or Next day, the page opens paused, after a reload or in a new tab, in any valley. Otherwise it opens at Play. That choice stops every open tab, and closing the charter goes on at Play only if you hadn't made it. A pause that the page makes by itself, as when it follows another tab, isn't kept.
- No day passes by itself while the rules, the list of valleys or any other dialog is open. Closing the rules or the list goes on at the pace from before.
- Each town is saved in the browser. Several tabs show the same town, and only one runs the clock, which stops while that tab is hidden.
- No move writes over a newer save. A tab that has missed another's save drops its own move and catches up, though two saves within a few milliseconds can still cross.
- A save is checked as it's read. Its shops have to stand in storefronts, be in order of age and ask no more than the pedlar. No wait may be counted past ten days, and the town has to be within its valley's limits. Nothing else about its past is checked, so a save that's edited by hand can make a day panic.
- A town that fails that check is left out, and the others are kept, unless the text isn't JSON at all. The page says so and stops the clock, and its next save first sets the old text aside in the browser's storage.

## Pointers, fingers and keys

- No work is done on a square that's out of the window or the map's frame, or under a notice, a tip or the zoom buttons. A pointer goes by the point that it's on, and Enter by the middle of the square.
- The page scrolls and a zoomed map pans to follow the arrows, which keep the cursor until the mouse really moves.
- A drag works on the squares that it crosses, going straight between the points that the browser reports. Through a corner it takes one of the two squares beside it, so that a lane has no gaps.
- A drag ends if the map moves on the screen, whatever moved it, and what was built stays. A panel that shrinks at the end of the page leaves blank room until you scroll away, so that the map keeps still.
- With every tool, two fingers zoom and pan the map, and do no work. While the browser has the whole page magnified, they pan and zoom the page instead, since the map may be all that shows.
- A finger does nothing as it lands. If it's still alone when it lifts, or has moved more than 10 pixels on the screen, its work starts on the square where it landed. A touch that's interrupted before then does nothing.
- Those 10 pixels are the limit of telling a drag from a pinch. A second finger that comes later ends the drag, and what was built stays. One that comes sooner, even off the map, means no work until both have lifted.
- The whole map always fits the window. A finger on it never scrolls the page, so on any screen of at least 320 pixels each way there's room to swipe above, below or beside it. On a phone held sideways, the tools are beside it.
- A double-click or double tap in a dialog, or on its backdrop, does nothing to the town behind it. A press on the map that comes within half a second of such a click's end, and within 30 pixels of it, is taken for more of the same click, and starts the half second again. A later or farther one works as ever, even if it was meant as a slow double-click.
- A click goes through a tip to any button beneath it.

## The code

    stet test --scripts    # the page tests and the script need Chromium
    stet prove
    stet release           # writes the site to site/dist

All of the code is in site/src, apart from the one script in test/.

| Part | Files |
|-|-|
| The rules | `grid`, `land`, `walks`, `trade`, `market`, `shopkeeper`, `departure`, `town` |
| The game round them | `valley`, `progress`, `game`, `shelf` |
| What's worked out for the player | `catchment`, `outlook`, `advice`, `gazette`, `price_log`, `names`, `complaint` |
| Where things are drawn and seen | `shapes`, `place`, `sight` |
| The page's state | `session`, `focus` |
| The pointer and the keys | `hand`, `tool`, `stroke`, `landing`, `pinch`, `stray`, `pointer_events`, `cursor`, `map_keys`, `commands` |
| The views | `app`, and views/ |
| What the claims about moves and buyouts mean | specs/departure |
| The longer proofs | proofs/ |
| What the tests share | `squares` names the squares, `blueprints` and `random_play` build towns, and `playing` works the page |

Because saves are checked, lowering a limit or a pedlar's price needs a migration, and `stet check` stops such a change.

The page uses Stet's look, icons, dialogs, toasts, tooltips, shortcuts, data table, undo, gestures and zoomable frame. It leaves out two parts that might fit. The row of trades isn't widgets/tabs, since it changes the map and two panels, and has no one panel of its own. The columns aren't extra/panes, since the map has a fixed shape and they stack on a phone.
