# Dogs on Hidden Tethers

A geometry puzzle for a new letter carrier. Tall grass hides some dogs, each on a rope that's tied to a stake. Find them by ear, and then deliver the mail.

1. **Roll.** Drag a line, or click two of its points. The cart runs from fence to fence, and you hear how many dogs can reach it.
2. **Mark.** Drag out a ring for each dog. Lines that your rings don't explain are tagged, as +1 or −1.
3. **Walk.** Draw a walk from the gate to every mailbox, and set off. The grass is mown as you go, and you get one try.

Faint *hunches* show ways that the dogs could be staked, and gather as your lines add up. They're a sample, so a dog can be where there's none. Turn them off for a harder puzzle.

There are five streets, with one to five dogs, and each has 999 yards. A yard's link always leads to the same dogs. "How to play" gives the stamps that you can earn, and the keys.

    stet run --watch    # serves the page
    stet test           # needs Node 22.15 or later, and Chromium
    stet prove
    stet release        # writes the site to site/dist

It's written in Stet, whose pages are experimental. It has only been tried in Chromium.

## The rules that it keeps

**Proved,** in site/src/rules:

- **The bark count is exactly the number of dogs whose circles touch the cart's line,** with each dog counted once (visit.stet). A circle touches a line just when some point of the line is in it or on its rim (touching.stet). That's worked out in whole inches, with no rounding.
- **A yard is kept only if a comfortably wide safe route reaches every mailbox.** The route starts at the gate, is more than two feet from every circle, and has its corners at least two feet from the fence. This is checked for every yard as it's made, and what's proved is that no yard can be made without passing (yard.stet).
- **Stakes never move.** Rolling, drawing and setting off all leave a visit's yard as it was (visit.stet).
- The carrier is caught if, and only if, the walk touches a dog's circle, and never on the yard's safe route (outcome.stet).
- A walk can start only when it reaches every mailbox. After that, the rolls, the rings and the walk can't change (visit.stet).

**Only tested:**

- That a yard is found for each of the 4,995 addresses, and that an address gives the same one each time.
- Turning a drag into a line, a ring or a walk. A line's ends are rounded to the inch, and that line is both drawn and counted.
- Which dogs count as located, and which stamps are earned.
- The hunches, and that following them can find every dog within par, at the first house of each street.
- Saving, links, and all that the page draws and says. Page tests use a mouse, fingers and keys. No test listens to the sounds.

## What the brief left open

- You're told how many dogs there are, and the range that their ropes fall in.
- Circles may overlap, or run into the fence. Only the part of a line that's inside the fence counts.
- Barks come when the cart stops, so their timing gives nothing away.
- The cart lasts for half as many rolls again as par. Drawing can be undone, but a roll can't.
- You may set off without marking every dog, at the cost of two stamps.
- A walk that passes within two feet of a waiting mailbox bends to stop there.
- The browser keeps the last 50 yards that you played, and your best on each street. It saves moves and not dogs, so a change to how street.stet lays out yards would change saved games and shared links.

## The code

In site/src, rules/ has the game, with no vars or views. picture/ draws the yard, and panel/ is the envelope beside it. game.stet holds the visit that's being played, and hand.stet turns presses into moves.

The page uses Stet's look, icons, tabs, dialogs, toasts, tooltips, shortcuts and undo. It leaves out these parts:

- extra/zoomable and extra/gestures, because they use a drag to pan, and here every drag draws. The whole yard always shows.
- extra/data_table, because there's no table. The streets and the dogs are lists of at most five, with no columns to head or sort.
