# A Mountain in Slices

This is a puzzle that you play in a browser. A model mountain has come apart into flat layers, and all that's left to go by is a few hikers' postcards about what can be seen from where. You stack, slide and turn the layers until every postcard is true. There are eight mountains, from two loose layers to six, and beyond them the far ranges, with 999 each of hills, fells and peaks.

## Start it and play

You need Stet, the language that it's written in, and Node 22.15 or later. Run this in the project's folder:

    stet run --watch

Open the address that it prints, which is http://127.0.0.1:8080. A first visit shows The Molehill, and you can win it like this:

1. Press **Meadow** on the shelf of layers. It goes onto the valley floor.
2. Press **Summit**, which goes onto the Meadow. One of the postcard's sentences isn't true yet: "The red hut cannot see the blue hut."
3. Press **Meadow** again, to select it.
4. Press **Turn left**. The blue hut swings out of the red hut's sight, and a banner says "The Molehill, whole again".

There's more that you can do, and **How to play** lists a key for every move.

- Drag a layer from the shelf onto the model. Drag it there to slide it, drag its blue knob to swivel it, or drag it out of the picture to take it off. Whatever is on top rides along.
- Watch the sight lines, which follow as you drag. Green ones agree with a postcard, red ones don't, and a × marks where one first meets rock. Point at a postcard, or tab to its stamp, to see just its lines.
- Press a building, or a postcard's stamp, to open its view as a skyline.
- Drag the valley to spin the table, or press **From above**.
- Press **Pin** to hold a layer that you're sure of, or **Hint** to have one placed for you.
- Press the mountain's name to choose another. Your stacks are kept in the browser, and **Copy link** gives a far mountain's address to send to a friend.

## Rules that must always hold

The first four come from [the brief](SPEC.md). Here and below, a rule holds for the eight and the far ranges alike, unless it says which.

1. Each layer rests wholly on the one beneath it.
2. Every layer is used exactly once.
3. Postcards are judged by sight lines over the mountain as it's now built.
4. Any stack that makes them all true wins.
5. Every mountain has a stack that stands and wins, and hints reach a win from any stack.
6. A layer never moves while it's pinned, and a hint takes out no pin that could have stayed.
7. Pinning or unpinning moves no layer, and changes no sentence and no win.
8. Playing one mountain, or opening a link, never changes another mountain's stack or rebuilt mark, whatever the timing.
9. A size and a number always give the same far mountain, on any device and any day, whatever was played before.

## The other rules

A layer's *support* is the one that it rests on, and its *pile* is that layer and everything on top of it. A mountain's *answer* is the winning stack that hints lead to.

### Stacks and postcards

- The valley floor is fixed. The other layers slide in small steps, and turn by sixths.
- Layers may sit side by side on one support, but may not touch each other, reach the support's edge, or cover the small yard round a building.
- A sight line runs between two landmarks' tips, or to the cloud's middle. Only layers block it. One that just grazes a layer's top gets by, and one that touches its side doesn't, even at a corner.
- The summit cloud hangs over the highest layer, or the smallest if there's a tie.
- A sentence about a building on a loose layer is neither true nor false yet, even one that says "cannot see".
- Only a postcard's marked sentences are judged. Its handwriting is sometimes a nudge on the eight, and gives no clue in the far ranges.

### Moves

- A move that's refused says why, and so does a key that needs a selected layer. With none selected, the arrow keys scroll the page.
- A dragged layer never drops to a lower one while its middle is over the layer that it started on, whether it's straight above that or just drawn on its face.
- A drag that ends within 20 pixels of where it began changes nothing's support, even if it ends outside the picture.
- A press on the shelf becomes a drag only when it reaches the model. A drag is void for good once the mountain changes under it, and another finger may then start one.
- Undo keeps the last 1,000 steps, until you change mountains or reload.
- A won mountain keeps its tools and every message, except the advice to slide and turn. The move that wins lets go of its layer, but one from a win to another win doesn't.

### Pins and hints

- Pin, or the key P, pins the selected layer or takes its pin out, and the layer stays selected. Holding P down counts as one press. Any number of layers may be pinned, and Start over takes every pin out.
- Like a move, pinning or unpinning is a step for Undo, is saved with the stack, and shows in other tabs.
- Trying to turn, slide, hop or take off a pile that has a pinned layer in it changes nothing, and names that layer, as in "The Meadow is pinned." Other layers can come and go on top of a pinned one.
- A pinned layer has no knob. It shows a pin at the front of its rim, from any side, and its shelf button says "pinned". The pin takes no room, blocks no sight line and takes no press.
- A press on a pinned layer selects it, and its buildings open their skylines. Dragging it on the model spins the table, and doesn't change the selection.
- A hint puts one layer where the answer has it, and takes off any that are in its way.
- Each other pinned layer stays if it can stand where it is, with the hinted layer placed and the others beneath it unmoved. It also stays if its support has to be carried and still bears it, but it never passes to another support.
- Unpinned layers stay beneath such a layer or make way. One that would be carried into it stays where it was if it can, and otherwise comes off.
- A hint takes the pin out of a layer only if it moves that layer or takes it off. It names the layer, or counts them if there are several, and Undo brings the pins back.

### The screen

- Every layer, every building and the whole cloud are inside the picture, for any stack, from every side and from above. The picture holds still while a stack is built. One of the eight is drawn smaller only where its tallest stack wouldn't fit, but a far mountain may leave more sky than it needs.
- A win's banner covers neither the tools nor the model, and doesn't move or resize the model.
- The knob, the pins, the × marks and the selected layer's outline shrink with a small model, down to half their size. The area in which the knob takes a press doesn't shrink.
- Where the five tools wouldn't fit in a row with their icons, they show only their words.
- In a skyline, a nearer cliff hides the ground behind it. At any width from 320, a skyline shows every building's whole name, and marks its own. If it doesn't all fit below the model, the names are scrolled into sight.
- On a phone that's held upright, the model, the tools and any banner stay at the top while the rest scrolls under them. A finger that drags on the model never scrolls the page.
- At 390 by 800, any one postcard, or the open skyline, fits below them. On a shorter screen the model is drawn smaller, and keeps that size through a scroll. From 375 by 553 up, all of it stays on the screen, with room below for all the sentences of any one postcard.

### Saved games and tabs

- Each mountain's stack and rebuilt mark are stored by themselves, even if two far mountains share a name.
- A game in the old form, which was one text, opens with its stacks, pins, marks and latest mountain. That text is never rewritten, and gives a mountain's stack until its next move.
- A stack that can't be read costs only that stack. Its mountain opens bare, and keeps its rebuilt mark.
- If nothing of a saved game can be read, the page starts anew and says once, "Your saved game couldn't be read." It says the same if none of an old text can be read, and then sets that text aside and keeps whatever has been saved since.
- If the browser refuses a save, the page says so, keeps the stack until it's closed or reloaded, and tries again at the next save.
- Two tabs on the same mountain show each other's moves, and either can undo them. A tab that has missed a save shows it at the next command, and drops that command.

### The far ranges

- A hill has 3 loose layers, a fell 4 or 5, and a peak 6. Each size is numbered from 1 to 999. Each mountain has shapes of its own and layers with different names, and opens within two seconds.
- A hill has two postcards, and a fell or a peak three, each from a different building and sender, and each with two to four sentences. No two sentences are about the same pair of landmarks, and every building is in one. At least two say "can", and two "cannot".
- The answer can be reached by dragging, and by the keys. Pressing the layers in the shelf's order never wins. In at least a third of the fells' answers, and of the peaks', two layers sit side by side.
- Over the first 30 of each size, at most 1 random full stack in 20 wins a hill, and 1 in 50 a fell or a peak.
- The chooser says how many of each size are rebuilt, and offers the lowest number that isn't. It also takes a typed number, which is read as digits, with any spaces round them ignored. "You've rebuilt N of 8" counts only the eight.
- The header shows a far mountain's size and number, and its name where there's room.
- Next mountain opens the next number of that size that isn't rebuilt, going round after 999. With none left, the banner says so. Whenever it has no next mountain to offer, it has a button for the far ranges.
- While a far mountain is open, the address ends like `?mountain=fell-12`, and on one of the eight it names no mountain. A link carries no stack, and shows the visitor's own. Changing mountains adds no step to Back.
- A plain address opens the latest mountain, far or not. So does one that names no real mountain, which also says "There's no such mountain." A link has just one spelling, so `Fell-12` and `fell-012` name none.

## What's proved

Stet's prover has checked these for every input. They're mostly about the code that judges and changes a stack, so it's only tested that the page's controls use that code and show its result. A proof doesn't rule out a panic, and one about a move says what it may change, but not that it finds a place.

- **Stacking.** No code can make a mountain that loses or doubles a layer, or in which one floats, overhangs, overlaps another or covers a yard on its support. Every move and saved game is checked, and the check refuses nothing else. That's judged at the points of the game's grid, and by whether edges cross.
- **Moves.** Stacking, sliding, turning or hopping a layer changes only its pile, and makes nothing loose. The layers on top keep their supports and never slip. A slide keeps the layer's support and angle, and a turn keeps its support and goes by exact sixths. Taking off removes just that pile, and works on any layer but the valley floor, unless a pin holds it.
- **Drags.** A drag within 20 pixels changes no support, and a layer doesn't land lower while its middle is over its support. Measuring the pixels, and finding whether it's over, are only tested.
- **Sight and winning.** A building's tip is over its spot on its layer, and the cloud is over the highest layer. A line is blocked just when it crosses a layer's edge below that layer's top. A sentence waits just when a landmark is loose, and a stack wins just when no layer is loose and every sentence is true.
- **Pins.** Only a stacked layer can have one, and pinning changes nothing but that pin. The check on a move passes just when each pinned layer is where it was, so a pin never stops another pile. Hint, Undo, Redo and Start over skip that check, and can take a pin out.
- **Hints.** Given an answer that stands and lists each layer after its support, there's a hint from any other stack, whatever is pinned. It places the first misplaced layer on the shelf, and leaves the earlier ones. It adds no pin, and takes one out just when it moves that layer or takes it off. Any other pinned layer stays if it can stand where it is with those beneath it unmoved.
- **Far mountains.** Each is checked every time that it's made, and passes only if it has such an answer and that answer wins. That all 2,997 do pass is only tested.
- **Going on.** Given the numbers that are rebuilt, the chooser offers the lowest that isn't, and Next mountain the next, going round. There's none only if they all are.
- **Saving.** A save always asks to store that mountain's stack, as a text that reads back as every layer's place and pin. It asks to store the mountain's mark just when it's told of a win. The only other thing that it asks to store is which mountain is the latest, and opening a mountain asks for that alone. No two of these entries share a name.

## What's only tested

- **Geometry.** On random stacks, the stacking check is compared with a survey that shares none of its arithmetic, and sight lines and their × marks with a walk along each line.
- **Moves and hints.** Tests check which place a move picks, that it finds one if there is one, how unpinned layers make way in a hint, and that a pinned layer stays on a support that's carried.
- **The mountains.** Tests check what the proofs need of each, such as the order of its layers and a winning answer. They check every far mountain's postcards and fingerprint, and only search the handwriting for telltale words. They win the eight, and nine of the far mountains, by dragging and by keys, and slow/far_ranges.sh wins the rest.
- **Drawing.** On random stacks, tests check that the picture holds everything, that skylines agree with the rules to about a tenth of a pixel, and that a press takes what's in plain sight. Only some of a canvas's pixels are looked at, and the sizes of the buildings and the cloud are copied into the tests by hand.
- **Storage.** Tests check that each mountain has a key of its own, that what's asked for is stored, and that both forms of saved game open. They also try damaged games, full storage and tabs that race.
- **The page.** Tests work its tools, keys, drags, Undo, chooser and links, and measure its layout on screens from 320 wide up. The time to open a far mountain was measured by hand, and was about a quarter of a second for Peak 356, the hardest to make.

This table counts the random full stacks that win, out of 400 of each kind on each of the first 30 far mountains. A tall stack favors the smaller supports, as a player would, and a flat one treats every place alike. The easiest single hill was won by 16 of 400, and the easiest fell and peak by 11.

| Size | Tall stacks that win | Flat stacks that win |
|-|-|-|
| Hill | 126 of 12,000, or 1 in 95 | 95 of 12,000, or 1 in 126 |
| Fell | 27 of 12,000, or 1 in 444 | 32 of 12,000, or 1 in 375 |
| Peak | 54 of 12,000, or 1 in 222 | 21 of 12,000, or 1 in 571 |

## Known limits

- Stet's pages are experimental, and this one has only been tried in Chromium.
- A shelf button's accessible name is just its layer's name, so a screen reader isn't told that the layer is pinned, or what it's on.
- A pinch on the model doesn't zoom, and can move a layer.
- In forced colors with a dark scheme, the selected layer's shelf button is dimmed, and its name can't be seen.
- Letter keys go by the letter and not by the key, so on a layout such as Russian they do nothing, and say nothing. The tools do the same jobs.
- At 1280 by 800, the postcards have a needless sideways scroll bar while one isn't yet true.
- In a window that's only just wide enough for three columns, Walk round and From above can lie over a tall stack's cloud.
- If two tabs move at once on the same mountain, either move may be the one that's kept. The tab whose move was lost can get it back with Undo.

## Working on it

    stet prove          # proves the claims
    stet test           # runs the tests, and needs Chromium
    stet release        # writes the site to site/dist
    slow/far_ranges.sh  # tries the moves on every far mountain, in about a quarter of an hour

The code is in site/src. The rules and their proofs are in rules/, far/ makes the far mountains, drawing/ paints the canvases, and views/ has the markup. The state of play is in game.stet, and a drag is in hand.stet. progress.stet joins today's saved game, in saves.stet, with the old one, in old_game.stet, and only locker.stet writes to the browser's storage. The phone's layout is at the end of site/style.css.

A far mountain is drawn at random, from its size, its number and a draft number. Finding a good draft can take seconds, so far/scout.tests did that once, and far/drafts.stet lists them. Links and saved games depend on that list and on everything that's drawn in far/, so none of it may change.

A module's tests are beside it. The page's tests are at the top of site/src, in a file for each subject, whose first line says what it holds. Any test of tabs that share a saved game goes in tabs.tests, and any other interrupted drag in interruptions.tests. They share the steps in player.tests, and build saved games with stored.tests.

The page uses Stet's look, icons, dialog, tabs, toasts, tooltips, shortcuts and undo. It leaves out these parts:

- It doesn't use extra/sortable, since layers go to places on a canvas and not in a list.
- It doesn't use extra/zoomable or extra/gestures, since the model is scaled to its frame, and a drag moves a layer.
- A refused move gets no toast, since that belongs beside the model, and a held arrow key would pile them up.
- It doesn't use storage.records, which loads too late for a tab that has to read a missed save before its next command.
