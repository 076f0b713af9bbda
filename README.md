# A Mountain in Slices

A model mountain has come apart into flat layers, and all that's left to go by is a few hikers' postcards about what can be seen from where. Stack, slide and swivel the layers until every postcard is true. There are eight mountains, from two loose layers to six, and beyond them the far ranges, with 999 each of hills, fells and peaks.

- Drag a layer from the shelf onto the model, or just press it. Drag it to slide it, and drag its blue knob to swivel it. Whatever is on top rides along. Drag it out of the picture to take it off.
- Sight lines follow as you drag. Green ones agree with a postcard, red ones don't, and a × marks where one first meets rock.
- Press a building, or a postcard's stamp, to open its view as a skyline. Point at a postcard, or tab to its stamp, to see just its lines.
- Drag the valley to spin the table, or look from above. Hint places one layer for you, and takes off any that are in its way.
- Pin a layer that you're sure of, and it stays put.
- Every move has a key too, which "How to play" lists. Your stacks are kept in the browser.
- Copy link gives the address of a far mountain, to send to a friend.

It's written in Stet, whose pages are experimental, and has only been tried in Chromium. It needs Node 22.15 or later to build, and Chromium to test.

    stet run --watch    # serves the page, and prints its address
    stet prove          # proves the claims
    stet test           # runs the tests
    stet release        # writes the site to site/dist
    slow/far_ranges.sh  # tries the moves on every far mountain, in about a quarter of an hour

## The rules

These come from [the brief](SPEC.md).

1. Each layer rests wholly on the one beneath it.
2. Every layer is used exactly once.
3. Postcards are judged by sight lines over the mountain as it's now built.
4. Any stack that makes them all true wins.

These were decided here.

- The valley floor is fixed. The other layers slide in small steps, and turn by sixths.
- Layers may sit side by side on one support, but may not touch each other, reach the support's edge, or cover the small yard round a building.
- A sight line runs between two landmarks' tips, or to the cloud's middle. Only layers block it. One that just grazes a layer's top gets by, and one that touches its side doesn't, even at a corner.
- The summit cloud hangs over the highest layer, or the smallest if there's a tie.
- A sentence about a building on a loose layer is neither true nor false yet, even one that says "cannot see".
- Only a postcard's marked sentences are judged. Its handwriting is for color, and on the eight is sometimes a nudge.
- Undo keeps the last 1,000 steps, until you change mountains or reload. Two tabs on the same mountain show each other's moves, and either can undo them. A tab that has missed a save shows it at the next command, and drops that command.
- A dragged layer never drops to a lower one while its middle is over the layer that it started on, whether it's straight above that or just drawn on its face. A drag that ends within 20 pixels of where it began changes nothing's support, even if it ends outside the picture.
- A press on the shelf becomes a drag only when it reaches the model. A drag is void for good once the mountain changes under it, and another finger may then start one.
- A move that's refused says why, whether or not the mountain is won, and so does a key that needs a selected layer. With none selected, the arrow keys scroll the page. A won mountain keeps its tools and every message, except the advice to slide and turn. Its banner covers neither the tools nor the model, and doesn't move or resize the model. The move that wins lets go of its layer, but one from a win to another win doesn't.
- Every layer, every building and the whole cloud are inside the picture, for any stack that stands, from every side and from above. The picture holds still while a stack is built, and one of the eight is drawn smaller only where its tallest stack wouldn't fit. A far mountain may leave more sky than it needs.
- At any width from 320, an open skyline shows every building's whole name, and marks its own. If it doesn't all fit below the model, the names are scrolled into sight.
- In a skyline, a nearer cliff hides the ground behind it.
- On a phone that's held upright, the model, the tools and any banner stay at the top while the rest scrolls under them. At 390 by 800, any one postcard, or the open skyline, fits below. On a shorter screen the model is drawn smaller, and keeps that size through a scroll or a win. From 375 by 553 up, all of it stays on the screen, with room below for all the sentences of any one postcard. A finger that drags on the model never scrolls the page.
- The knob, the pins, the × marks and the selected layer's outline shrink with a small model, down to half their size, but the knob takes a press over the same area.

### Pins

These three must always hold:

- A layer never moves while it's pinned.
- Hints reach a win from any stack, and take out no pin that could have stayed.
- Pinning or unpinning moves no layer, and changes no sentence and no win.

And these are the rest.

- Pin, or the key P, pins the selected layer or takes its pin out, and the layer stays selected. Any number may be pinned. Each is a step for Undo, is saved with the stack, and shows in another tab as a move does. Start over takes every pin out.
- Holding P down counts as one press. Where the five tools wouldn't fit in a row with their icons, they show only their words.
- A pinned layer has no knob. It shows a pin at the front of its rim, from whichever side it's seen, and its shelf button says "pinned". The pin takes no room, blocks no sight line and takes no press.
- A press on a pinned layer selects it, and its buildings open their skylines. Dragging it on the model spins the table, and leaves the selection as it was.
- Trying to turn, slide, hop or take off a pinned layer changes nothing, and says "The Meadow is pinned." Other layers come and go on it as usual.
- A layer can't be moved or taken off while a pinned one is anywhere in its pile, since that would ride along. The refusal names the pinned one.
- A hint takes the pin out of a layer that it has to move or take off, and names it, or counts them if there are several. Undo brings them back. Every other pin stays in.
- Apart from the hinted layer, each pinned one stays if it can stand where it is, once the hinted layer is placed and the other layers beneath it are left unmoved. Unpinned layers stay beneath it or make way. One that would be carried into it stays where it was if it can, and otherwise comes off. A pinned layer also stays if its support has to be carried and still bears it, but it never passes to another support.

### The saved game

This must always hold, whatever the timing:

- Playing one mountain, or opening a link, never changes another mountain's stack or rebuilt mark.

And these are the rest.

- A stack that can't be read costs only that stack. Its mountain opens bare, and keeps its rebuilt mark.
- If nothing of a saved game can be read, the page starts anew and says once, "Your saved game couldn't be read."
- Each stack and each mark is stored by itself. A game from when they were all one text still opens, with its stacks, pins, marks and latest mountain. That text is never rewritten, and gives a mountain's stack until its next move. If none of it can be read, the page sets it aside, says so as above, and keeps whatever has been saved since.
- If the browser refuses a save, the page says so, keeps the stack until it's closed or reloaded, and tries again at the next save.

### The far ranges

Every rule above holds here too. These two must always hold:

- Every far mountain can be won. It has a stack that stands and makes every postcard true, and hints reach a win from any stack.
- A size and a number always give the same mountain, on any device and any day, whatever was played before.

And these are the rest.

- A hill has 3 loose layers, a fell 4 or 5, and a peak 6. Each size is numbered from 1 to 999. Each mountain has shapes of its own and layers with different names, and opens within two seconds.
- A hill has two postcards, and a fell or a peak three, each from a different building and sender. Each has two to four sentences, and handwriting that gives no clue. No two sentences are about the same pair of landmarks, and every building is in one. At least two say "can", and two "cannot".
- The answer can be reached by dragging, and by the keys. Pressing the layers in the shelf's order never wins. In at least a third of the fells' answers, and of the peaks', two layers sit side by side.
- Over the first 30 of each size, at most 1 random full stack in 20 wins a hill, and 1 in 50 a fell or a peak.
- The chooser says how many of each size are rebuilt, and offers the lowest number that isn't. It also takes a typed number, which is read as digits, with any spaces round them ignored. "You've rebuilt N of 8" counts only the eight.
- The header shows a far mountain's size and number, and its name where there's room.
- Next mountain opens the next number of that size that isn't rebuilt, going round after 999. With none left, the banner says so. Whenever it has no next mountain to offer, it has a button for the far ranges.
- While a far mountain is open, the address ends like `?mountain=fell-12`. A link carries no stack, and shows the visitor's own. On one of the eight the address names no mountain. Changing mountains adds no step to Back.
- A plain address opens the latest mountain, far or not. So does one that names no real mountain, which also says "There's no such mountain." A link has just one spelling, so `Fell-12` and `fell-012` name none.
- Each far mountain keeps its own stack and rebuilt mark, even if two share a name.

## What's proved, and what's only tested

The rules are in site/src/rules, and are judged in whole numbers on a triangular grid, where a slide or a turn needs no rounding. The claims are stated in the terms of geometry.stet, which says what it means for edges to cross, for a point to be inside an outline and for an edge to come near a point. The proofs cover calls that return, and don't rule out a panic. They say what a move may change, and not that it's ever allowed, except for taking off and hints. Nearly all are about the rules, so it's only tested that the page's controls use the right rule and show its result.

Below, a layer's *support* is the one that it rests on, and its *pile* is that layer and everything on top of it. A mountain's *answer* is the winning stack that hints lead to.

Proved:

- **Stacking.** No code can make a mountain that breaks the rules of stacking, and any arrangement that keeps them can be made. They're checked on every move and every saved game, and that check is proved to be exact.
- **What follows from that.** No layer floats. Every point of the grid that's inside a layer is inside its support, and their edges never cross, so no gully is bridged. Two layers at the same height share no point of the grid, and their edges never cross. No layer covers a point of the grid in a yard on its support.
- **Every layer once.** A mountain has exactly one entry for each layer, so none can be lost or doubled.
- **Moves.** Stacking, sliding, turning, hopping or landing a layer changes only that layer and its pile, however tall that is, and makes nothing loose. The layers on top keep their supports and never slip. A slide keeps the layer's support and its angle, and a turn keeps its support. A turn is by exact sixths, and never stretches a layer.
- **Drags.** While a drag is within 20 pixels of where it began, the stack that it would play has every layer on the support that it had. A landing is never lower than where the layer started, if its middle is found to be over its support. Finding that, and measuring the 20 pixels, are only tested.
- **Taking off** removes just that pile. Unless a pin holds it, any layer but the valley floor can be taken off.
- **Hints.** Given an answer that stands and lists each layer after its support, there's a hint from any stack but that answer. It places the first misplaced layer in the shelf's order, and leaves the earlier ones where they are. That holds whatever is pinned. What it does to the later, unpinned layers isn't proved.
- **Pins.** Only a stacked layer can have one. Pinning or unpinning changes just that pin and moves no layer, so it changes no sentence and no win. A move by a tool, a key or a drag is checked against the pins, and that check is proved to pass just when each pinned layer is exactly where it was. So a pin never stops a move of a pile that it isn't in. Hint, Undo, Redo and Start over aren't checked, and can take a pin out.
- **Hints with pins.** A hint adds no pin, and takes one out just when it moves that layer or takes it off. Given such an answer, a pinned layer other than the hinted one keeps its pin whenever it can stand where it is, with the hinted layer placed and the others beneath it unmoved.
- **Landmarks.** A building's tip is its own height above its spot on its layer, and is missing only while that layer is loose. The cloud is over the pivot of the highest layer, or the last in the list if there's a tie.
- **Sight.** A line is blocked just when it crosses an edge of a stacked layer, and is lower than that layer's top at the crossing. That holds for sloping lines too, and an edge blocks the same in both directions.
- **Winning.** A sentence waits just when one of its tips is missing. A postcard is true just when each of its lines is as it says. The game's test for a win passes just when no layer is loose and every postcard is true.
- **Far mountains.** Each is checked as it's made, and that check is proved to pass only if the answer stands, wins and is listed as hints need it. That it does pass is only tested, on all 2,997.
- **Going on.** Given the numbers of a size that are rebuilt, the chooser's is the lowest that isn't, and Next mountain's is the next, going round. There's none only if they all are. Reading those numbers from the saved game is only tested.
- **Saving.** Saving a move asks to store only that mountain's stack and mark, and which mountain is the latest. Opening a mountain asks to store only the last of those. No two of these entries share a name in the browser. That each mountain has a key of its own is only tested, as are storing what's asked for, trying a refused save again, and reading it all back.

Only tested:

- That a line which passes under no edge is never underground, and that each × is where its line first meets rock. Both are compared with a walk along each line, on random stacks of all eight mountains.
- That geometry.stet means what it should. On random stacks, the stacking check is compared with a survey by angles and distances that shares none of its arithmetic.
- Which place each move picks, and that it finds one if there is one. That a hint carries its pile, and takes off only what's in its way, is compared with the survey on random stacks.
- What the proofs need of the eight mountains: their layers are listed from large to small, each landmark is on just one, each yard lies wholly on its own layer, and each answer stands, wins and lists supports first. Hints are also played to a win from random stacks.
- Every mountain can be won by dragging, or by the keys, and none by just piling its layers in the middle.
- Each answer's skylines show a landmark above the ridge just when the rules say that it's seen. So do those of random stacks, unless it's within about a tenth of a pixel of the ridge.
- That every stack fits the picture. Each mountain's headroom is compared with a search of every place on the grid for every layer, and random stacks are measured against all four edges, at any tilt. The sizes of the buildings and the cloud are copied into those tests by hand.
- That a skyline's cliffs are painted from far to near, on random stacks, and that nothing shows through them on screens of four densities.
- That each key and each swivel makes its move or says why not, won or not. The banner's place is measured in four windows, and every postcard and its skyline at 390 by 800. The longest postcard and the tallest banner are measured on six other screens, from 375 by 553 up, and a skyline's names at thirteen widths.
- That a press takes the face or the building that's in plain sight, on random stacks from any side.
- That each of the 2,997 far mountains has shapes of its own, keeps the rules for layers, yards and postcards, and is the mountain that it always was, by a fingerprint. slow/far_ranges.sh takes the fingerprints in JavaScript too.
- That a far mountain's answer can be reached by dragging and by the keys, and not by the shelf's order. The gate tries nine, and slow/far_ranges.sh all of them.
- Hints, skylines and the picture's edges, on random stacks of random far mountains. Their headroom is a simple bound, which is compared with the search on nine.
- That far handwriting gives no clue. It's chosen from 36 messages, whatever the mountain, and a test only looks in them for telltale words.
- That each tool, key and drag goes through the pins' check, and names the layer that's pinned. How unpinned layers make way for a pinned one in a hint, and that a pinned layer stays on a support that's carried, on random stacks. Pins in Undo, saved games and other tabs, where a pin is drawn, and that the five tools fit at nine widths.
- Tabs that play different mountains from the same stale copy of the saved game, damaged stacks, unreadable games and full storage.
- Links, the address, Back, Copy link, the chooser and the banner, including old saved games and three tabs.
- What the page draws, says and saves, and its dragging, keys and undo, including that each control makes the right move. Two tabs on one mountain, two fingers and void drags are tested too. The canvases are only checked at some of their pixels.

The table counts the random full stacks that win, out of 400 of each kind on each of the first 30 mountains. A tall stack puts layers on the smaller ones more often, as a player would. In a flat one, every place where a layer fits is as likely as any other.

| Size | Tall stacks that win | Flat stacks that win | The limit |
|-|-|-|-|
| Hill | 126 of 12,000, or 1 in 95 | 95 of 12,000, or 1 in 126 | 1 in 20 |
| Fell | 27 of 12,000, or 1 in 444 | 32 of 12,000, or 1 in 375 | 1 in 50 |
| Peak | 54 of 12,000, or 1 in 222 | 21 of 12,000, or 1 in 571 | 1 in 50 |

The limits are for the 30 together. The easiest single hill was won by 16 of 400, and the easiest fell and peak by 11. Peak 356 takes the most work to make, and opened in about a quarter of a second in Chromium, which was measured by hand.

The browser has no lock on its storage, so if two tabs move at once on the same mountain, either move may be the one that's kept. The tab whose move was lost can get it back with Undo.

In a window that's only just wide enough for three columns, Walk round and From above can lie over the cloud of a tall stack at the back.

## The code

In site/src, rules/ has no state and no drawing, rules/proofs/ has its lemmas, far/ makes the far mountains, drawing/ paints the canvases, and views/ has the markup. The state is in game.stet, hand.stet (a drag), viewpoint.stet, progress.stet, locker.stet (the browser's storage) and address.stet.

A far mountain is drawn at random, from a seed that's made of its size, its number and a draft number. Most drafts are too easy or don't fit together, and finding a good one can take seconds. So far/scout.tests did that once, and far/drafts.stet lists the draft for each mountain. Links and saved games depend on that list, and on everything that's drawn in far/, so none of it may change.

The page uses Stet's look, icons, dialog, tabs, toasts, tooltips, shortcuts and undo. It leaves out these parts:

- extra/sortable, since layers go to places on a canvas and not in a list.
- extra/zoomable and extra/gestures, since the model is scaled to its frame, and a drag moves a layer.
- Toasts for a refused move, since that belongs beside the model, and a held arrow key would pile them up.
- storage.records, since it loads after the page opens, and a tab that has missed a save has to read it before the next command.
