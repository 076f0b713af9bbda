# A Mountain in Slices

A model mountain has come apart into flat layers, and all that's left to go by is a few hikers' postcards about what can be seen from where. Stack, slide and swivel the layers until every postcard is true. There are eight mountains, from two loose layers to six.

- Drag a layer from the shelf onto the model, or just press it. Drag it to slide it, and drag its blue knob to swivel it. Whatever is on top rides along.
- Sight lines follow as you drag. Green ones agree with a postcard, red ones don't, and a × marks where one meets rock.
- Press a building, or a postcard's stamp, to open its view as a skyline.
- Drag the valley to spin the table, or look from above. Hint places one layer for you.
- Every move has a key too, which "How to play" lists. Your stacks are kept in the browser.

It's written in Stet, whose pages are experimental, and has only been tried in Chromium. It needs Node 22.15 or later to build, and Chromium to test.

    stet run --watch    # serves the page, and prints its address
    stet prove          # proves the claims
    stet test           # runs the tests
    stet release        # writes the site to site/dist

## The rules

These come from [the brief](SPEC.md).

1. Each layer rests wholly on the one beneath it.
2. Every layer is used exactly once.
3. Postcards are judged by sight lines over the mountain as it's now built.
4. Any stack that makes them all true wins.

These were decided here.

- The valley floor is fixed. The other layers slide in small steps, and turn by sixths.
- Layers may sit side by side on one support, but may not touch each other, reach the support's edge, or cover the small yard round a building.
- A sight line runs between two landmarks' tips, or to the cloud's middle. Only layers block it, and one that just grazes a layer's top gets by.
- The summit cloud hangs over the highest layer, or the smallest if there's a tie.
- A sentence about a building on a loose layer is neither true nor false yet, even one that says "cannot see".
- Only a postcard's marked sentences are judged. Its handwriting is for color, and is sometimes a nudge.
- Undo lasts until you change mountains or reload. If two tabs play the same mountain, the later move is the one that's kept.

## What's proved, and what's only tested

The rules are in site/src/rules, and are judged in whole numbers on a triangular grid, where a slide or a turn needs no rounding. The proofs cover calls that return, and don't rule out a panic.

Proved:

- No code can make a mountain that fails the stacking check, and any arrangement that passes it can be made. The rule is checked on every move and every saved game. It follows that no layer floats, and that each corner of a layer is inside its support's outline.
- A mountain has exactly one entry for each layer, so none can be lost or doubled.
- Sliding and turning never stretch a layer, and the formula that carries a rider never lets it slip.
- A sight line is clear just when no edge of any stacked layer blocks it. An edge blocks the same in both directions, never hides two tips that are above it, and always hides two lower ones whose line it meets.
- A postcard is true just when each of its lines is as it says. The game's test for a win passes just when no layer is loose and every postcard is true.

Only tested:

- The geometry under those proofs: whether a point is inside an outline, whether two edges meet, and the height at which a sloping line passes an edge. They're compared with cases worked by hand, with circles, and with a walk along each line.
- That the stacking check also refuses a layer that bridges a gully, overlaps a neighbor or covers a yard.
- Where the buildings and the cloud are, and which place each move picks.
- Every mountain can be won by dragging, and none by just piling its layers in the middle.
- Each answer's skylines show a landmark above the ridge just when the rules say that it's seen.
- What the page draws, says and saves, and its dragging, keys and undo. The canvases are only checked at a few pixels.

## The code

In site/src, rules/ has no state and no drawing, drawing/ paints the canvases, and views/ has the markup. The state is in game.stet, hand.stet (a drag), viewpoint.stet and progress.stet.

The page uses Stet's look, icons, dialog, tabs, tooltips, shortcuts and undo. It leaves out these parts:

- extra/sortable, since layers go to places on a canvas and not in a list.
- extra/zoomable and extra/gestures, since the model always fits its frame, and a drag moves a layer.
- Toasts, since a refusal belongs beside the model, and a held arrow key would pile them up.
