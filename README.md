# Shops Open by Themselves

A game about a village that grows into a market town. You lay lanes, cottages and empty storefronts, and have no say over what's sold. Shopkeepers choose their own corners and undercut each other, and colored catchments show who shops where. The goal is to sustain all eight trades at once, from the baker to the telescope maker.

It's a web page of HTML and SVG, written in Stet. **Stet's pages are experimental,** and this one has only been tried in Chromium.

    stet run --watch    # serves it at http://127.0.0.1:8080, with Node 22.15 or later
    stet test           # some page tests need Chromium
    stet prove
    stet release        # writes the site to site/dist

## Playing

- Pick a tool, and click or drag on the map. A lane over water is a footbridge. On the keyboard, the arrows move and Enter builds, and the **?** button lists the other keys.
- Pick a trade along the top to see its catchments and prices. Click a building to see its sums.
- Undo takes back a piece of work, and turns the calendar back to just before it.
- There are three valleys to win, and a meadow with no limits. Each town is saved in the browser. Several tabs show the same town, and only one runs the clock, which stops while it's hidden.

## The rules

The brief's rules are **proved,** for every town, in site/src/market.stet and town.stet:

- **Each household buys where price plus walk is lowest.** The offer that it takes is a real one, and no shop in reach beats it, nor does the pedlar. Measuring the walks is only tested.
- **Each household is counted once per trade,** for the seller that it chose.
- **A shop opens only if its customers cover its rent,** counting those who choose it that day at every shop's actual price. This is checked at each opening, and the proof is that no shop gets past the check. That a shop does open when it can is only tested.
- **Prices are whole coins, and change by at most one each day.** A storefront never changes trade overnight.
- **Building never opens a shop or changes a price,** and can only remove the shop on the square that's worked on.
- **A day never closes a shop that covered its rent on it.**

The brief leaves the rest open. These choices are **only tested:**

- People keep to lanes and bridges, and each square of them costs a coin. Walks are compared with a slow search on random maps.
- A pedlar sells everything at the door, at a high fixed price. So every household always buys, and a monopoly has a ceiling. In a tie a shop beats the pedlar, and an older shop beats a newer one.
- Each day a shop moves one coin toward the price that would take the most. That price is compared with trying every one.
- At most one shop opens a day. The rarest trade that the town lacks goes first, and after that the rival who would cover the rent most times over.
- A shop closes on its fifth missed rent in ten days, or when you clear its storefront.
- A trade is sustained when some shop of it has covered the rent on each of seven days in a row. The first time, that brings settlers, who limit the number of cottages. Each valley also has timber for only a few bridges.
- Each of the three valleys can be won, which a test shows by building a town in it.

Nothing about what's drawn is proved. Page tests read back the tables, cards, chart, routes and news, and try interrupted drags, reloads, two tabs and a phone.

## The code

All of it is in site/src.

| | |
|-|-|
| The rules | `grid`, `land`, `walks`, `trade`, `market`, `shopkeeper`, `town` |
| The game round them | `valley`, `progress`, `game`, `shelf` |
| What's worked out for the player | `catchment`, `outlook`, `advice`, `gazette`, `price_log`, `names`, `shapes` |
| The page's state | `session`, `hand`, `focus`, `commands` |
| The views | `app`, and views/ |

The page uses Stet's look, icons, dialogs, toasts, tooltips, shortcuts, data table, undo and zoomable frame. It leaves out two parts that might fit. The row of trades isn't widgets/tabs, since it changes the map and two panels, and has no one panel of its own. The columns aren't extra/panes, since the map has a fixed shape and they stack on a phone.
