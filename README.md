# Dogs on Hidden Tethers

A geometry puzzle for a new letter carrier. Tall grass hides some dogs, each on a rope that's tied to a stake. Find them by ear, and then deliver the mail.

1. **Roll.** Drag a line, or click two of its points. The cart runs from fence to fence, and you hear how many dogs can reach it.
2. **Mark.** Drag out a ring for each dog. Lines that your rings don't explain are tagged, as +1 or −1.
3. **Walk.** Draw a walk from the gate to every mailbox, straighten and adjust it until it's short, and set off. The grass is mown as you go, and you get one try.

Faint *hunches* show ways that the dogs could be staked, and gather as your lines add up. They're a sample, so a dog can be where there's none. Turn them off for a harder puzzle.

There are five streets, with one to five dogs, and each has 999 yards. A yard's link always leads to the same dogs. "How to play" gives the stamps that you can earn, and the keys.

    stet run --watch       # serves the page
    stet test --scripts    # needs Node 22.15 or later, and Chromium
    stet prove
    stet release           # writes the site to site/dist

It's written in Stet, whose pages are experimental. It has only been tried in Chromium.

## The rules that it keeps

All but one of the proofs are about site/src/rules, and they cover calls that return. Three things are only tested, for every rule below:

- What the page draws, says and sounds. Page tests hear the tones that go to the speaker, but not what the browser makes of them.
- That the page hands the rules just what the player did, by mouse, finger or keys. That includes its buttons, Undo, Escape and turning pixels into inches.
- The trip through the browser's storage.

REVIEWS.md has the bugs that are known in those parts.

**The bark count is exactly the number of dogs whose circles touch the cart's line,** with each dog counted once.

- Proved of every roll in every visit (visit.stet). A circle touches a line just when some point of the line is in it or on its rim (touching.stet). That's worked out in whole inches, with no rounding.

**The cart runs along the line that the player drew,** from fence to fence, and the line that shows while aiming is the one that's rolled. A drag or two clicks give two points, on the grass or beyond the fence, each to the nearest inch. If both are on or beyond the same side of the fence, the cart runs along that side. Otherwise, a line that misses the yard or only meets a corner doesn't show, and costs no roll.

- Proved of any two points (cart.stet, crossing.stet): the cart starts and stops within half an inch of where their line crosses the fence. A line across the grass is refused only if the points are within two feet of each other, or both its ends round to one corner.
- Proved: two points on or beyond one side give that whole side, just when they're more than two feet apart along it.

**A drag does just what the player drew, whatever the window's size or scroll.** From press to release, the yard keeps its place and size on the screen, unless the player scrolls or resizes the window. So there's always room for a scrollbar, and a panel that shrinks on a scrolled page leaves a gap below it until you scroll up.

- Only tested, in every tool and in a few sizes of window (scrolling.tests), and with scrollbars that take up room (test/scrollbars.mjs).

**A pinch changes nothing in the game.** A second finger calls off the drag, as Escape does, even if one of the two has missed the yard. No finger then rolls or draws until they've all lifted. The yard doesn't zoom.

- Only tested, in every tool, with up to three fingers that land and lift in any order (pinching.tests).

**Until setting off, the player learns only the counts,** the address and the mailboxes. Nothing that the page shows, sounds or saves tells which dogs barked, or the allowance for Express, or whether the walk is within it.

- Proved: until then, a visit keeps its yard to itself and has no stamps. What it tells the page depends on the dogs only through the counts and the mailboxes (visit.stet).
- Checked by the compiler: the page reads a visit's yard only in the ways that those proofs cover, and lays one out only to begin a visit (app.stet). Only game.stet and the logbook can tell a visit to roll or set off, and only speaker.stet can make sound (package.stet).
- Not proved: that the page gives nothing away by some other route. The address settles where the dogs are.
- Only tested: a few pairs of yards with different dogs give the same page, saves and sounds for as long as their counts agree (secrecy.tests). The hunches and the mailboxes are compared only in yards with one dog.

**A hunch is a guess from what the player has been told,** and matches a dog only by the counts or by chance.

- Checked by the compiler: only the code that lays out a yard can get that yard's generator, and only dice.stet and the grass can seed one (package.stet).
- Only tested, at all 4,995 addresses and after any number of rolls: that the hunches' first 50,000 random numbers don't run into the start of a yard's, nor a yard's first 2,000 into the start of the hunches' (dice.tests).

**The mailboxes are a clue, and "How to play" says so.** Each is more than two feet clear of every dog's circle, and some dog can reach the straight walk to it from the gate. The hunches use only the first of those facts.

- Proved of every yard that's laid out (street.stet).

**A yard is kept only if a comfortably wide safe route reaches every mailbox.** The route starts at the gate, is more than two feet from every circle, and has its corners at least two feet from the fence.

- Checked for every yard as it's made. What's proved is that no yard can be made without passing, and that every such route passes (yard.stet).
- Proved: a yard has its street's numbers of dogs and mailboxes, and its ropes are in the street's range (street.stet).
- Proved: a walk along exactly that route is never caught (outcome.stet).
- Only tested, at all 4,995 addresses: that a yard is found, which the other proofs assume. So is that it's won by dragging along its route, by clicking the route's corners, or by clicking five inches to one side of them all.

**Stakes never move, and a link or a saved game always leads to the same dogs.**

- Proved: every visit has the yard that's laid out for its address, and no move changes that address (visit.stet). That holds for a resumed visit too, whatever was saved (logbook.stet).
- Only tested: that a link opens the address that it names, and that the yards stay as they were published. street.tests has a fingerprint of all 4,995, and saving.tests opens an old save. Run `stet test --js site/src/rules/street.tests` to try the fingerprints on the page's JavaScript too.

**A roll can't be taken back, and you get one try at the walk,** for as long as the browser keeps that yard.

- Proved: no move removes a roll. A walk can start only when it reaches every mailbox, and after that no move changes anything (visit.stet).
- Proved: a visit is resumed just as it was saved, if it has no more rings than dogs. Saving leaves other yards alone, except for pushing out the oldest of 50 (logbook.stet).
- Only tested: that the page never draws too many rings, and that a tab catches up with the others before it saves. The compiler checks that every save goes through the function that does so (app.stet).
- Moves can still be lost. If two tabs move within a few milliseconds, one move may go, and a browser that's killed can lose its last minute. A tab that can't save doesn't catch up either. Reloading it loses its unsaved moves, so those rolls and that walk can be tried again.

**Pressing twice on any button but Set off never sets off.** Set off ignores a press that begins within two seconds of the end of one on another button, and within 24 pixels of it, unless there was a press elsewhere between them. A count in the log is such a button, and so is any part of a dialog or its backdrop. Otherwise one press sets off, and a key always does. Undo and Redo stay where they are, whatever they take back or bring back, unless the warning about saving comes or goes.

- Checked by the compiler: the page can't set off without asking whether this is a second press, and being told that it isn't (presses.stet).
- Only tested: that the answer is right, for each button in Mark, Adjust and the dialogs, on a phone and on a desk. So is where Undo and Redo are (presses.tests).

**The carrier is caught if, and only if, the walk touches a dog's circle.**

- Proved (outcome.stet). The dog that's blamed is one that reaches the leg where the walk ends (picture/journey.stet).

**A click takes the walk to that point, by way of the waiting mailboxes within two feet of the line.** A point in a mailbox's area means the mailbox, which can be nearly four feet away. So the line is the one to the mailbox, and that can touch a dog's circle when the line to the point wouldn't.

- Proved (sketch.stet): a click keeps the earlier stops, and misses none of those mailboxes. It adds only them, the places where it turns aside for them, and the line's end. The walk stops within two feet of that end.
- Proved: if the line is more than two inches from a dog's circle, nothing that the click adds touches that circle (sketch.stet, street.stet).
- Only tested: the order of the mailboxes on one line, and which points of a drag count as clicks.

**Stamps are earned as "How to play" says.**

- Proved: a dog is located just when some ring has its stake and its rope each right to within three feet, and one ring never locates two dogs (outcome.stet).
- Proved: a finished visit earns one stamp just when the walk is unbitten, one just when every dog is located, and one just when it has both in no more rolls than par. An unfinished visit earns none (visit.stet).
- Proved: saving a visit never lowers a street's best, and only raises it to what that visit earned (logbook.stet).

**Express is earned just when the walk is unbitten and within the allowance, and it can be earned in every yard.** A walk's length is the sum of its legs from the gate, steps aside included, each rounded to the nearest inch. The allowance is the length of the walk that clicking the safe route's corners draws, plus five feet. The report gives both, even after a bite. All four stamps make "Special delivery!", and "First class!" takes the other three.

- Proved: when Express is earned, that every letter has then been delivered (visit.stet), and how a walk is measured (geometry.stet, sketch.stet).
- Only tested, at all 4,995 addresses: that the allowance is measured along the right walk, and that clicking the safe route's corners earns Express (visit.tests, allowance.tests). A finished visit is judged whenever it's opened, so a fingerprint also keeps the allowances from changing.

**Adjusting never loses a mailbox that the walk had reached, or changes their order,** and does nothing after setting off. Every stop that isn't a mailbox is a corner.

A press takes the nearest corner within 20 inches, or else the nearest leg, and the later one wins a tie. A corner moves by as much as the drag, and a leg gets a new corner where the drag ends, both inside the fence. A drag of under six inches is a click, which removes a corner.

Nothing snaps or steps aside to a mailbox. A corner that's dropped exactly on a mailbox where the walk already stops lands an inch below, and stays a corner. Dropped exactly on a waiting mailbox, it becomes that mailbox's stop. The Walk tool starts in Draw whenever you come to it from another tool, another yard or a reload.

- Proved of any press and release (adjusting.stet, visit.stet): the rule in bold. It moves, adds or removes one corner as above, or does nothing, and leaves the rings alone.
- Only tested: that a press takes the nearest corner or leg (walk_grip.tests). The claim in walk_grip.stet measures and compares distances with the same helpers as the code, so it would miss a slip in those.

**Straightening never adds or moves a stop, and the walk ends where it did. Every stop that it drops is within a foot of the leg that replaces it, and a walk that touched no ring still touches none.** It knows nothing of the dogs, so it can take a safe walk into a circle that has no ring.

From the gate, the walk goes straight to the latest stop that it can, and on from there in the same way. It can skip stops only if each is a corner within a foot of the new leg's nearest point, and that leg touches none of the player's rings. So it never skips a stop at a mailbox, not even a second stop at the same one. Exactly a foot is within, and a ring's rim counts as touching. Where it can skip none, the leg stays as it is. One press of Straighten, in Adjust, goes along the walk once. It's saved, and is one step for Undo, unless it drops nothing.

- Proved of any walk, rings and mailboxes (straightening.stet): the rules in bold, that each stop it goes to is the latest that it can, and that the rings and the stops at mailboxes stay as they were, in order.

**A hidden tab starts no new sound.** The walk waits for you to come back, and then goes on to the same report.

- Proved: a tone goes to the speaker only if the browser has just said that the tab shows (sound.stet). The compiler checks that there's no other way to the speaker (app.stet).
- Only tested: that the walk goes on (sound.tests).

**Only tested,** besides:

- Where a drag puts a ring.
- The hunches, and that following them can find every dog within par, at the first house of each street.

## What the brief left open

- You're told how many dogs there are, and the range that their ropes fall in.
- Circles may overlap, or run into the fence. Only the part of a line that's inside the fence counts.
- Barks come when the cart stops, so their timing gives nothing away.
- The cart lasts for half as many rolls again as par. Drawing can be undone, but a roll can't.
- You may set off without marking every dog, at the cost of two stamps.
- Delivering means stepping to the mailbox. A walk that passes within two feet of a waiting one steps aside to it, and back, from a place that's rounded to the inch. So a silent line that's within two inches of a circle can still end in a bite.
- In Draw, a click, a drag or Enter in a mailbox's area, up to 18 inches to its side and 42 above it, means that mailbox, even if it was meant for the grass behind. That can swing a leg into a circle, but the walk shows before setting off, and can be undone.
- Adjusting measures presses and drags from where the pointer really is, even on the sidewalk. The walk stays as it is until a drag is six inches long. The picture and the length follow a drag, and the panel's advice changes when it's let go.
- A count that's pointed at, tapped or reached by keys picks out its line and its badge. The log is one stop for Tab, and the arrows move along it. A tap also scrolls the yard into sight, and its line stays picked until the focus moves or the cart rolls.
- A saved best keeps its number, even if the visit that earned it is now judged Express too.
- Resume offers only a street's latest yard, if that's unfinished. An earlier one needs its link, or Back.
- The browser keeps the last 50 yards that you played, and your best on each street. An older yard starts afresh. It saves moves and not dogs, so the way that yards are laid out mustn't change.
- If the browser can't save, the game goes on, with a warning for as long as that lasts.
- If a tab has missed another's moves in the same yard, its next move isn't made, and it shows those instead.

## The code

In site/src, rules/ has the game, with no vars or views. picture/ draws the yard, and panel/ is the envelope beside it. game.stet holds the visit that's being played, hand.stet turns presses into moves, and speaker.stet alone makes sound. presses.stet spots a second press, and scrolling.stet keeps a scrolled page from jumping.

The page uses Stet's look, icons, tabs, dialogs, toasts, tooltips, shortcuts, list keys and undo. It leaves out these parts:

- extra/zoomable and extra/gestures, because they use a drag to pan, and here every drag draws. The whole yard always shows.
- extra/data_table, because there's no table. The streets and the dogs are lists of at most five, with no columns to head or sort.
