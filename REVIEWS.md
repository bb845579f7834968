# Reviews

## 2027-01-09, at 026d627

I played 30,000 random streets against the cards' forecasts and what a move gains, and 1,500 cramped towns in search of a countdown that never ends. In Chromium I tried windows from 320 to 1,366 pixels wide, fingers, keys behind dialogs, two windows, Undo, full storage, five kinds of bad save, 600 random steps, and meadows with 30 bakers or every square built on, where a day takes about 35 ms. No proved rule broke. The three bugs are all about where the map is on the screen. Fingers were Chromium's simulated ones, and squares are (column, row), counted from 1.

### Bugs

1. **On a phone held sideways, the map traps the page.**
   - *Input:* a new Two Banks on a touch screen of 844 × 390. Flick up gently from the trade cards to see the town. The page scrolls 306 pixels, and the map fills the screen. Now swipe up for the tools, or down for Pause.
   - *Right:* the player can get to the tools, Undo and the clock. The game can't be played without them, and it's laid out for phones.
   - *Seen:* the page doesn't scroll either way, and each swipe on the map lays a lane. Nor does it scroll from the 8-pixel margins, with two fingers, or with Look. No button is on the screen, Undo and Pause included. Slow swipes from the top never reach the tools, and only a hard flick carries past the map. They stop short at 667 × 320 and 915 × 360 too.

2. **A shop can be cleared out of sight, below the window's edge.**
   - *Input:* a new Two Banks in a window of 911 × 433, as on a small laptop at 150% zoom. Press X, click the grass at (8, 1), and press Right, Down five times, and Enter.
   - *Right:* the cursor stays in view, or Enter does nothing. README.md says "No work is done out of sight."
   - *Seen:* the page doesn't scroll, the cursor is 28 pixels below the window, and Pim's bakery is cleared. So it is by a mouse drag from (9, 4) that goes on below the window. The keys also lay a lane unseen on row 12 at 940 × 600, 1024 × 500 and 1280 × 560.

3. **A new rank shifts the map under a finger, which then works on the wrong row.**
   - *Input:* a touch screen of 430 × 800, and Two Banks on the day before its fourth trade is sustained. I took `blueprints.nearly_finished(:banks)` as far as seven days after its fourth storefront, which is day 33. At Play, with Clear, drag slowly and level from (8, 12) to (14, 12), so that the day passes on the way.
   - *Right:* only the lane at (11, 12) goes, as it does when the town is paused. The player aimed at nothing else.
   - *Seen:* as "Village" becomes "Busy village", the map drops 22 pixels, which is a row. The drag goes on along row 11, and clears the only baker, at (13, 11). The map also drops 40 pixels on day 1,000, in a window 344 wide.

### For the owner to decide

Each of these follows README.md as it's written. In the first three, the town is a new meadow with a lane along row 6 from column 2, built on day 2.

- **The open question can cost a shop that pays.** The lane ends at column 14, with storefronts at (6, 5), (4, 7) and (10, 7), and cottages at columns 5, 7, 9, 11, 12 and 14 of row 5, and 5, 7 and 14 of row 7. Add a cottage at (11, 7) on day 5. On day 14 the advice says that Yara would be bought out and *move*, just above her own words, "I'm selling up tomorrow." She does sell, though the ticket's coin less would have covered her rent at (4, 7).
- **A card can say "No storefront" on the eve of a sale,** since it foresees no price turn. The lane ends at column 10, with storefronts at (6, 7) and (10, 7), and cottages at columns 2, 6, 7, 8, 9 and 10 of row 5, and 2 and 7 of row 7. Add cottages at (5, 5) and (4, 7) on day 12. The barber's card says "Buyout in 1 day" on day 21, and "No storefront" on day 22. Ada sells up on day 23. The cards or the advice were wrong about the next day's buyout some 50 times in the 30,000 streets.
- **A move "to a better corner" may gain nothing,** since the fifth is measured after a price turn that the player never sees. The lane ends at column 15, with storefronts at (6, 7) and (9, 7), and cottages at columns 7, 8 and 12 of row 5, and 2, 3, 8 and 15 of row 7. Add a cottage at (10, 5) on day 28. Jun, the only baker, takes 49 at 7 coins on day 29, and 49 at 7 coins after moving on day 30. On day 31 a rival has the old storefront, and Jun takes 16.
- **Days pass behind a dialog if another window is playing.** Bridge the ford in one window and press Play, and read the rules in a second for ten seconds. Pim has closed. An earlier ticket said that no day passes while a dialog is open.
- **Undo can lose a charter for good.** Lay a lane, pass days until the charter comes, press Undo and reload. The days and the charter are gone, and so is Redo. Nothing asks first.
- **A move can put two rivals of one color side by side,** so that the map doesn't show who shops where. In 46 of 60 crowded meadows with broken streets, a move left two within four steps of each other in 120 days. Some shared a name too.

## 2027-01-09, a second look, at c09e647

The code is as it was for the review above, so I looked elsewhere, all in the released page in Chromium. I played 10,780 days in 154 towns, with building and Undo, against a model written afresh in JavaScript. Each day's shops, prices and waits agreed, as did the price tags and the sellers' table, and no proved rule broke. I also tried blocked storage, the Back button, two windows saving at once, a killed browser, a pen, Caps Lock, paged tables and a run of 2,000 days.

There are five more bugs, numbered on from the three above. The mouse, the fingers and the contrast themes were simulated, and "the finished town" is `blueprints.nearly_finished(:banks)`.

### Bugs

4. **One click with Clear can take a column of buildings, in a paused town.**
   - *Input:* a new Two Banks in a window of 900 × 1300. Click the cottage at (9, 8) to see its sums, and scroll to the end of the page. Pick Clear and click that cottage again, letting the mouse slip one pixel sideways while the button is down.
   - *Right:* only the cottage goes, as it does if its details aren't open.
   - *Seen:* the map drops 117 pixels under the pointer, and the lane at (9, 7) and Pim's bakery at (9, 6) go too. Undo brings them back. In the finished town at 800 × 1000, the same click on (12, 9) clears the telescope maker, and at 960 × 1000 one on (9, 8) clears the cottage at (9, 6). Unlike bug 3, this needs no drag, no new rank and no day to pass.

5. **A quick drag works on squares that the pointer never touched.**
   - *Input:* the finished town at Play, on a touch screen of 390 × 800. With Clear, keep to the middle of the lane from (11, 11) up to (11, 7), and on to (15, 7), in a third of a second.
   - *Right:* only those lanes go, as they do in a slow drag.
   - *Seen:* now and then it cuts the corner, and clears the telescope maker at (12, 8). Of 12 drags that fast or faster, round this corner or the one at (15, 7), 2 took a shop. With the processor slowed six times, 4 of 12 did at only 10 to 15 squares a second. A straight drag strays too, and this repeats every time: in the meadow, one move of the mouse from (3, 3) to (11, 7) lays its lane by way of (8, 3), over two rows off the line.

6. **A double-click in a dialog works on the town behind it.**
   - *Input:* a new Two Banks at 1366 × 768. Pick Clear, open Valleys, and double-click the Two Banks button where it lies over (9, 6).
   - *Right:* the valley opens as it was left. The player aimed at a button, and couldn't see the square.
   - *Seen:* the dialog closes, and Pim's bakery is cleared and saved that way, with no notice. So it is when coming back from another valley, where it's easy to miss. A double-click on the charter's "Keep building" cleared the cottage at (12, 12) in the finished town. Double taps did no harm.

7. **A tool's tip covers the next button, and swallows the click on it.**
   - *Input:* at 1366 × 768, pick Clear. Rest the mouse on Lane for half a second, move down to the middle of Cottage, and click.
   - *Right:* Cottage is picked.
   - *Seen:* Lane's tip stays over the top half of Cottage while the pointer is on it, and the click does nothing. Clear is still in hand for the next click on the map. A second click on Cottage works. Cottage's tip does the same to Storefront, and Look's covers all of Undo. It happens at 1920 × 1000 too.

8. **In a high-contrast theme, the chosen trade and tool lose their names.**
   - *Input:* open the page with `forced-colors: active`, light or dark.
   - *Right:* "Baker" and "Lane" can be read, as the other names can.
   - *Seen:* in the light theme "Baker" is white on white, and "Lane" is white on near white. In the dark one they're black on near black.

### For the owner to decide

- **One cut-off cottage hides the advice's warning of a buyout.** Play the ticket's case 8, and on day 8 put a cottage at (14, 4). The advice says only "1 cottage is cut off" until Pim sells up on day 12. The card counts down, but names no shop. README.md says that the advice names it "once that's the commonest trade in need".
- **A killed browser loses play without saying so,** as README.md allows. At Hurry, a town on day 239 came back on day 190, and one on day 65 came back on day 17.
- **Refusals pile up over the tools on a phone.** At 390 × 664, five taps on the woods leave five copies of one notice, which cover the tools and Undo until they fade.
