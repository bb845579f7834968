# Shops Open by Themselves

A game about a village that grows into a market town. You lay lanes, cottages and empty storefronts, and have no say over what's sold. Shopkeepers choose their own corners and undercut each other, and colored catchments show who shops where. The goal is to sustain all eight trades at once, from the baker to the telescope maker.

It's a web page of HTML and SVG, written in Stet. **Stet's pages are experimental,** and this one has only been tried in Chromium.

    stet run --watch       # serves it at http://127.0.0.1:8080, with Node 22.15 or later
    stet test --scripts    # the page tests and the script need Chromium
    stet prove
    stet release           # writes the site to site/dist

## Playing

- Pick a tool, and click or drag on the map. A lane over water is a footbridge. On the keyboard, the arrows move and Enter builds, and the **?** button lists the other keys. The page scrolls and a zoomed map pans to follow the arrows, which keep the cursor until the mouse really moves.
- No work is done on a square that's out of the window or the map's frame, or under a notice, a tip or the zoom buttons. A pointer goes by the point that it's on, and Enter by the middle of the square.
- With every tool, two fingers zoom and pan the map, and do no work. A finger does nothing as it lands. If it's still alone when it lifts, or has moved more than 10 pixels on the screen, its work starts on the square where it landed. **Those 10 pixels are the limit of telling a drag from a pinch:** a second finger that comes later ends the drag, and what was built stays. One that comes sooner, even off the map, means no work until both have lifted. A touch that's interrupted before its work began does nothing.
- A drag works on the squares that it crosses, going straight between the places that the browser reports. Through a corner it takes one of the two squares beside it, so that a lane has no gaps.
- A drag ends if the map moves on the screen, whatever moved it, and what was built stays. A panel that shrinks at the end of the page leaves blank room until you scroll away, so that the map keeps still.
- The whole map always fits the window. A finger on it never scrolls the page, so on any screen of at least 320 pixels each way there's room to swipe above, below or beside it. On a phone held sideways, the tools are beside it. While the browser has the whole page magnified, two fingers on the map pan and zoom the page instead, since the map may be all that shows.
- A double-click or double tap in a dialog, or on its backdrop, does nothing to the town behind it. **The limit is half a second and 30 pixels:** a press on the map that comes that soon after such a click ends, and that near it, is taken for more of the same click, and starts the half second again. A later or farther one works as ever, even if it was meant as a slow double-click.
- A click goes through a tip to any button beneath it.
- Pick a trade along the top to see its catchments and prices. Click a building to see its sums. A price tag hangs on its own shop's front. For a trade with no shop, the roofs keep the pedlar's color, and the imagined tag lies on the lane and points at its storefront.
- A shop that moves slides across the map, unless motion is reduced, and its open details follow it. A shopkeeper who will move or sell tomorrow says so, and the gazette's story of a move ends with the price at the new corner.
- A card says "Buyout in 4 days" in place of "No storefront" if some shop would give way at today's prices and with today's empty storefronts. That shop is taken to weigh today's price, a coin less and a coin more. The count is ten less the days waited, and at least 1. It doesn't foresee a price turn, or a rarer trade's bid. The advice names the shop once that's the commonest trade in need.
- Undo takes back a piece of work, and turns the calendar back to just before it, with the trades' waits and the shops' moves.
- If your last choice of pace was Pause or Next day, the page opens paused, after a reload or in a new tab, in any valley. Otherwise it opens at Play. That choice stops every open tab, and closing the charter goes on at Play only if you hadn't made it. A pause that the page makes by itself, as when it follows another tab, isn't kept.
- No day passes by itself while the rules, the list of valleys or any other dialog is open. Closing the rules or the list goes on at the pace from before. A dialog holds its own tab's clock, and not that of another window that's playing beside it.
- There are three valleys to win, and a meadow with no limits. Each town is saved in the browser. Several tabs show the same town, and only one runs the clock, which stops while it's hidden. A tab that has missed another's save drops its own move and catches up. A browser that's killed may lose the last minute.

## The rules

A shop's **takings** are its customers times its price. It **covers its rent** if they're at least the rent.

The brief's rules are **proved,** for every town:

- **Each household buys where price plus walk is lowest.** The offer that it takes is a real one, and no shop in reach beats it, nor does the pedlar.
- **Each household is counted once per trade,** for the seller that it chose. The households are all the cottages on the map, once each.
- **A shop opens only if its customers cover its rent,** counting those who choose it that day at every shop's actual price.
- **Prices are whole coins, and change by at most one each day,** whether the shop moves or not.
- **Building never opens a shop, changes a price or passes a day.** It changes one square, and a shop only goes if its own storefront is cleared.
- **A shop's catchment holds just the homes that buy there,** and the ground from which a household would choose it. It carries a warning just when the shop doesn't cover its rent.

The brief leaves the rest open. These choices are **proved** too.

**Walks and the pedlar**

- People keep to lanes and bridges, and each square of them costs a coin. The walk that's charged can really be walked, and there's no shorter one.
- A pedlar sells everything at the door, at a high fixed price. So every household always buys, and no shop asks more than he does. In a tie a shop beats the pedlar, and an older shop beats a newer one.

**A day,** in order

1. Rents fall due. A shop closes on its fifth missed rent in ten days, and no sooner.
2. The shops take their **price turns,** oldest first, each seeing the prices as they then stand. A shop shifts one coin toward the price that would take the most, or the lowest such price. But it stays put if that step would take it from covering its rent to missing it. A rival's price can still do that, so a price war can ruin a shop.
3. There's at most one event, the first of these that can happen: a trade that the town lacks opens, rarest first; a buyout; a move for gain; or a rival opens, the one who would cover the rent most times over.

A storefront that a shop leaves stays empty until the next day. No two shops open on the same day, and each keeps its opening date and its color.

**Moves and buyouts**

These go by prices and takings after that day's price turns, which may not be the ones that the player last saw.

- A shop weighs each empty storefront at its present price, a coin less and a coin more, but not at a price two coins from yesterday's. Its present price is the one after its turn. Its **best corner** is the storefront and price that would take most, provided that covers its rent. Other shops are counted at their present prices, and its old storefront is given up.
- A shop only ever moves to its best corner, and asks that price from the day that it arrives. So it covers its rent there that day. It keeps its color, age and missed rents. It keeps its name too, which is only tested.
- A shop **moves for gain** if its best corner would take at least a fifth more than staying would, and it has been in its storefront for ten days or more. The oldest such shop goes.
- A trade **waits** on each day that the town lacks it and it could cover its rent in some storefront, taken or not. Any other day, or its opening, starts the count again. From its tenth day in a row it **bids,** unless it could cover its rent in a storefront without a shop, even one left that day.
- In a **buyout,** the rarest bidder goes first, and tries the storefronts where it could cover its rent, highest takings first. The shop there moves to its best corner if it has one, even for less. Otherwise it sells up, if another shop of its trade would then cover the rent. Otherwise it refuses, and the next storefront is tried, and then the next bidder.
- A buyout always leaves the outbid trade with a shop that covers its rent that day. Selling up is the only way that a day ends a shop that has just covered its rent.
- Ties between storefronts go to the upper, then the left. Within one storefront the present price wins, and then the lower.

**The player and the goal**

- A trade is **sustained** when, on each of seven days in a row, at least one of its shops has covered the rent. The charter comes on the first day when all eight are sustained, and no later day takes it away.
- The player may clear an occupied storefront, which turns its shop out. Who moves in next is still up to the shopkeepers.
- Outside the meadow, there are never more cottages than settlers, or more bridges than the valley has timber for. Work within those limits, on ground that suits it, is never refused. No day takes settlers away.
- The game keeps a town for each valley. Changing one leaves the others alone, and going back to a valley finds its town. Writing them to the browser and reading them back is only tested.

### Where the proofs stop

- They cover a piece of building, a day and the catchments: `Game.build`, `Game.advance` and `catchment.all_of`, which are what the page calls. **Nothing about what's drawn or written on the page is proved,** including the cards, the advice and the shopkeepers' names and words. Nor is it proved that the page passes those functions the right town or square.
- The clock, Undo and the browser's storage aren't proved either, except that the page's `build` passes no day. Undo goes back to an earlier town, so it can take away settlers or a charter.
- They take the game's tables as given: what can be built on which ground, the rents, the pedlar's prices, the numbers of settlers and bridges, and the five, seven and ten days above. Tests check those by example.
- They say what a day does if it finishes, and not that it can't stop with an error. Only measuring the walks and choosing an offer are proved never to do that.

### Checked as it runs

A save is tested as it's read: that its shops stand in storefronts, are in order of age and ask no more than the pedlar, that no wait is counted past ten days, and that it's within its valley's limits. A town that fails is left out, and the others are kept, unless the text isn't JSON at all. The page says so and stops the clock, and its next save first sets the old text aside in the browser's storage. So lowering a limit or a pedlar's price needs a migration, and `stet check` stops such a change. Nothing else about a save's past is checked, so one that's edited by hand can make a day panic.

### Only tested

- Each of the three valleys can be won, which a test shows by building a town in it.
- Each new trade that's sustained brings its number of settlers.
- Each trade's outlook and the price log agree with slow versions, on random towns that span the map. A trade that's "Opening soon" does open where it's shown, if nothing is built and no shop closes first. The shoppers' routes agree with a slow search.
- Each day's event, the price of a shop that moves and each trade's wait agree with a slow model on random towns, as does the shop that a card expects to give way. The gazette tells each opening, closing, move and sale there as what it is.
- On the day of a move, the price tag, the details, the chart and the gazette give the same price. Page tests read all four, and random towns check the gazette's story and the figures that the tag and the chart are drawn from.
- What a shopkeeper says of the next price, or of closing, moving or selling, is what the next day brings if nothing is built first, on random towns.
- A newcomer's color differs from its seven nearest rivals', on random towns. A shop that moves keeps its color, so it may come to match a neighbor's. The advice's headline is true of the town, on random play in Two Banks.
- A newcomer's choice between two equally good corners, the names and the gazette's words are tested by example. So is reading a save from the first version, in which no trade has waited and no shop has moved.
- Page tests read back the roofs, tags, tables, cards, chart, routes and news, and try interrupted drags, reloads, two tabs and a phone. After each of their events, the game on the screen has to be the shelf's latest. They see where a moving shop lands, but its slide was only checked by hand, since a test's browser skips transitions.
- No move writes over a newer save, though two saves within a few milliseconds can still cross.
- No work is done out of sight. Tests check that at the edge of a zoomed map's frame, at the window's edge and under a notice or a tip. A page test's pointer can't leave the window, so test/raw_input.mjs does that.
- Random straight drags change just the squares that they cross. test/raw_input.mjs tries a quick one round a corner, on a busy page.
- A map that's moved by the wheel, the window, the arrows or a longer date does no work under a mouse or a finger that's down.
- Quick presses that close the rules or the list of valleys, or start a valley over, change nothing more, with each building tool, by mouse and by finger. The charter is tried with Clear.
- In three layouts, the pointer reaches the buttons that lie under each tip but Redo's.
- The map fits, and leaves room for a finger, on 52 screens from 320 pixels up. On five of them, a finger swipes to each tool, Undo and Pause, zoomed in and not, and the town doesn't change. test/raw_input.mjs pinches out of a magnified page.
- No day passes by itself while the player has the town paused, on random steps in two tabs, or behind any of the dialogs.
- Random gestures with each building tool agree with a slow model of the rule for fingers, and each tool's pinch moves the map as Look's does. Those fingers are Chromium's simulated ones.

## The code

All of it is in site/src, apart from the one script in test/.

| | |
|-|-|
| The rules | `grid`, `land`, `walks`, `trade`, `market`, `shopkeeper`, `departure`, `town` |
| The game round them | `valley`, `progress`, `game`, `shelf` |
| What's worked out for the player | `catchment`, `outlook`, `advice`, `gazette`, `price_log`, `names`, `shapes`, `place`, `sight` |
| The page's state | `session`, `hand`, `pinch`, `stray`, `focus`, `commands` |
| The views | `app`, and views/ |
| Why the walks are the shortest, and a day keeps its rules | proofs/walks, proofs/town |

The page uses Stet's look, icons, dialogs, toasts, tooltips, shortcuts, data table, undo, gestures and zoomable frame. It leaves out two parts that might fit. The row of trades isn't widgets/tabs, since it changes the map and two panels, and has no one panel of its own. The columns aren't extra/panes, since the map has a fixed shape and they stack on a phone.
