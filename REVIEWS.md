# Reviews

## 2027-01-09, at bec5ed8

I read the rules, their claims and the page's code, and played the page in Chromium:

- 1,320 random presses, keys, drags, pins, hints, undos and reloads on six far mountains, at 1280 and 390 wide. After each, the stack stood, no layer had moved with its pin in, and the count of true sentences and the banner agreed with the rules.
- A hint on 1,500 random pinned stacks of each of the eight, through the rules alone.
- Ten odd links, keys with a dialog open, full storage, a damaged save, a save lost to another tab, and windows from 320 to 1280 wide.

That found one bug.

### Bug: a hint unpins and moves layers that could have stayed where they were

**Input.** With nothing saved, open The Two Sisters.

1. Press the Saddle on the shelf.
2. Press the Big sister, then the left arrow, then P.
3. Press the Little sister, then H, then P. Both are now pinned on the Saddle, at (0, 0) and (320, -160), with turn 0.
4. Press Hint.

**The right answer.** The Saddle goes to (40, 80) with turn 0, and both sisters stay pinned where they are. README.md says that a hint takes the pin out of a layer "that it has to move or take off", that "every other pin stays in", and that "a pinned layer on the hinted one is left where it is if it can still stand there". Both can: the page opens that very stack from a saved game.

**What it did.** It said "The Saddle is now where the old survey has it. 2 layers lost their pins." It moved the Big sister to (0, 120) and the Little sister to (160, -200), turned both to 5, and saved that. Undo brings them back.

Without the P in step 3, the Big sister is still unpinned and moved. It's common where two layers sit side by side. I pinned every layer but the first, in random stacks where the hinted layer could be placed without touching any other. Another layer lost its pin in 364 of 847 on The Two Sisters, and in 424 of 766 on The Old King.

### For the owner to decide

I saw each of these, and don't count them as bugs.

- **A hint overrides a pin without asking.** On The Molehill, press the Meadow, Pin and Hint: the Meadow is unpinned and moved, and the notice says so. README.md chose this so that hints always reach a win, but the ticket says that a pinned layer "stays exactly where it is".
- **A damaged save drops all progress without a word.** With its last byte cut off, or one turn of 6 in one mountain's stack, the page opens on a bare Molehill with nothing rebuilt, and saves that at once. The old text is kept under `progress.unread`, which a player can't reach. I only got there by editing the save.
- **Two tabs that save at the same moment can lose a win, even on different mountains.** I staged this by writing the losing order to storage: a hint on Hill 1 took away The Molehill's last move and its rebuilt mark. Undo in that tab restored both, but Undo doesn't outlast a reload.
- **A screen reader isn't told that a layer is pinned.** The shelf button's accessible name is just "Meadow", with neither "pinned" nor what it's on.
- **Undo keeps only the last 1,000 steps,** where README.md says that it lasts until you change mountains or reload. After Start over and 1,001 more steps, the old stack can't be had back.
