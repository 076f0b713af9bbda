# Reviews

Each describes the page as it was then. The five bugs here have since been fixed, as have the two ways to lose a saved game.

## 2027-01-09, at bec5ed8

I read the rules, their claims and the page's code, and played the page in Chromium:

- 1,320 random presses, keys, drags, pins, hints, undos and reloads on six far mountains, at 1280 and 390 wide. After each, the stack stood, no layer had moved with its pin in, and the count of true sentences and the banner agreed with the rules.
- A hint on 1,500 random pinned stacks of each of the eight, through the rules alone.
- Ten odd links, keys with a dialog open, full storage, a damaged save, a save lost to another tab, and windows from 320 to 1280 wide.

That found one bug.

### Bug: a hint unpins and moves layers that could have stayed where they were

**Input.** With nothing saved, open The Two Sisters.

1. Press the Saddle on the shelf.
2. Press the Big sister, then the left arrow, then P.
3. Press the Little sister, then H, then P. Both are now pinned on the Saddle, at (0, 0) and (320, -160), with turn 0.
4. Press Hint.

**The right answer.** The Saddle goes to (40, 80) with turn 0, and both sisters stay pinned where they are. README.md says that a hint takes the pin out of a layer "that it has to move or take off", that "every other pin stays in", and that "a pinned layer on the hinted one is left where it is if it can still stand there". Both can: the page opens that very stack from a saved game.

**What it did.** It said "The Saddle is now where the old survey has it. 2 layers lost their pins." It moved the Big sister to (0, 120) and the Little sister to (160, -200), turned both to 5, and saved that. Undo brings them back.

Without the P in step 3, the Big sister is still unpinned and moved. It's common where two layers sit side by side. I pinned every layer but the first, in random stacks where the hinted layer could be placed without touching any other. Another layer lost its pin in 364 of 847 on The Two Sisters, and in 424 of 766 on The Old King.

### For the owner to decide

I saw each of these, and don't count them as bugs.

- **A hint overrides a pin without asking.** On The Molehill, press the Meadow, Pin and Hint: the Meadow is unpinned and moved, and the notice says so. README.md chose this so that hints always reach a win, but the ticket says that a pinned layer "stays exactly where it is".
- **A damaged save drops all progress without a word.** With its last byte cut off, or one turn of 6 in one mountain's stack, the page opens on a bare Molehill with nothing rebuilt, and saves that at once. The old text is kept under `progress.unread`, which a player can't reach. I only got there by editing the save.
- **Two tabs that save at the same moment can lose a win, even on different mountains.** I staged this by writing the losing order to storage: a hint on Hill 1 took away The Molehill's last move and its rebuilt mark. Undo in that tab restored both, but Undo doesn't outlast a reload.
- **A screen reader isn't told that a layer is pinned.** The shelf button's accessible name is just "Meadow", with neither "pinned" nor what it's on.
- **Undo keeps only the last 1,000 steps,** where README.md says that it lasts until you change mountains or reload. After Start over and 1,001 more steps, the old stack can't be had back.

## 2027-01-09, a second review, at 5487c14

I read the drawing, the aiming and the style sheets as well as the rules, and played the output of `stet release` in Chromium, where the first review hadn't:

- Emulated touch on phones and a tablet, upright and sideways: taps, long presses, swipes, a pinch, and turning the phone during a drag.
- Short drags of each top layer in the eight's answers, by mouse and by finger.
- 1,200 random stacks of the eight, against geometry that I wrote separately. All 7,800 sentences and every banner agreed, and 1,200 saves with a layer slid just too far were all refused.
- Real tabs racing each other, Back, blocked storage, and a save with all but one far mountain rebuilt, which opened in under a second.
- Keys after the focused button goes or is disabled, Caps Lock, nine odd typed numbers, and forced colors.

That found four bugs. I tried no other browser, and no real phone.

### Bug: a short drag toward you drops a layer behind the mountain

**Input.** At 1280 by 800 with nothing saved, open The Old King and press Hint six times. Press the middle of the Crown's top, at (653, 237) in the window, drag 10 pixels straight down, and let go.

**The right answer.** The Crown stays on the King, where it was or a step nearer. README.md says "Drag it to slide it", the pointer is still over the King, and there's room: the down arrow slides it to (120, 240), which still wins.

**What it did.** The Crown fell two levels and went backward, to (-40, 560) on the High moor, where the King hides most of it. The banner went, and that stack was saved. Undo brings it back.

Dragging 20 pixels down or 15 left does the same. At 390 by 800, a finger that slips 7 pixels is enough. At 1280, the other seven answers' top layers stayed on their supports in such drags.

### Bug: opening a link can take away another mountain's win

**Input.** With nothing saved, press Hint once on The Molehill. In a second tab, start loading `/?mountain=peak-356`. About 60 ms later, press Hint in the first tab, which wins. Make no move in the second.

**The right answer.** The Molehill stays won and rebuilt. It's one of README.md's rules that must always hold: "opening a link never changes another mountain's stack or rebuilt mark".

**What it did.** The Summit came loose, the rebuilt mark was gone from the save, and the first tab said "This mountain was changed in another tab." Undo there restores both, but doesn't outlast a reload or a change of mountain.

The first review staged a loss like this between two moves. This one wasn't staged, needs a move in only one tab, and has longer than the "few milliseconds" that README.md allows. The win was lost at every delay that I tried from 40 to 80 ms, and from 75 to 300 ms with the second tab slowed four times. With `hill-1` it was lost at 40 and 50 ms. It's still rare, since the move has to come while the other tab is loading.

### Bug: a short phone loses the top of the mountain, and not just sky

**Input.** On a touch screen of 375 by 553, about what a small phone's browser leaves, open Corkscrew Peak and press Hint four times. Scroll down until the first postcard's sentences show.

**The right answer.** The whole model stays in view. README.md says that it stays at the top while the postcards scroll, and that "a shorter screen loses some sky instead".

**What it did.** The top 93 pixels of the picture went off the screen, with half of the cloud and the ends of the sight lines there. After four presses of Walk round, the whole cloud and the Summit's top were off it. From above, on The Old King, the back of the valley was cut off. Scrolling back shows them, but then the postcard is gone.

### Bug: on a phone, the lone pine's skyline doesn't say whose it is

**Input.** On a touch screen of 390 by 800, open Corkscrew Peak, press Hint, and press the first postcard's stamp. Peak 1 does the same.

**The right answer.** The skyline shows that it's the lone pine's, as it does on a wide screen, and as the others' do here.

**What it did.** The bar reads "red hut, blue hut, yellow hut, tower", with none of them marked, and nothing in the skyline names the pine. Its tab is wholly out of sight to the right. Swiping the bar finds it, but nothing shows that there's more.

### For the owner to decide

I saw each of these, and don't count them as bugs.

- **A pinch on the model moves a layer.** On The Molehill, two fingers spread over the Meadow slid it from (0, 0) to (-160, 80), and nothing zoomed.
- **In forced colors, the selected layer's name vanishes from the shelf.** With the dark scheme, its button is dimmed as if disabled, and the name can't be seen.
- **Letter keys go by the letter, and not by the key.** The Q key sent as on a Russian layout did nothing, and said nothing. The tools still do the same jobs.
- **The postcards' column has a needless sideways scroll bar** at 1280 by 800, while a postcard isn't yet true.
