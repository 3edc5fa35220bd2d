# Dogs on Hidden Tethers

This is a geometry puzzle in which you're a new letter carrier. Tall grass hides some dogs, each on a rope that's tied to a stake, so that each can reach a circle of the yard. You roll an empty cart along straight lines, and hear how many dogs bark. From those counts you work out the circles, and then you walk to every mailbox without being bitten.

To start it, run `stet run --watch`, and open http://127.0.0.1:8080. That needs Stet, and Node 22.15 or later. The page's "How to play" lists the keys.

## Play one yard

Open http://127.0.0.1:8080/?street=puppy&house=3, in a private window if you've played there before. The panel warns of one dog, on 8 to 14 feet of rope.

The yard is 60 feet across and 50 down, and (36, 16) below means 36 feet across and 16 down from the fence's top left corner. Judging by eye will do, though your inches will then differ from these.

1. **Roll.** Drag level lines across the grass at 2, 6, 26 and 30 feet down. The log shows 0, 1, 1 and 0 barks, so the circle runs from about 4 feet down to about 28.
2. Drag upright lines at 22, 26, 46 and 50 feet across. They also get 0, 1, 1 and 0, so the circle runs from about 24 feet across to about 48. Faint circles, called hunches, gather there.
3. **Mark.** Press "Mark the dogs", and drag from the circle's middle at (36, 16) to its rim at (48, 16). The panel lists your ring as "A: 12 ft 0 in", and says "Every line fits."
4. **Walk.** Press "Draw the walk". Click (54, 28), the mailbox on the right, (47, 1), (27, 1) and the mailbox on the left. The panel says "It reaches every mailbox."
5. Press "Set off". The grass is mown as you go, and shows a dog called Biscuit.

The report says "Special delivery!" and "2 of 2 letters delivered. 8 rolls, par 10." You've earned all four stamps, and Biscuit is "Located", with "Stake 1 in off, rope 2 in off."

## The rules

### Yards

- There are five streets, with one to five dogs, and each has 999 yards. Circles may overlap, or run into the fence.
- Stakes never move, and a link or a saved game always leads to the same dogs.
- Every yard has a safe route from the gate to every mailbox. It's more than two feet from every circle, and its corners are at least two feet from the fence.
- Until you set off, you learn only the address, the street's number of dogs and range of ropes, the mailboxes and the counts. Nothing that the page shows, sounds or saves tells which dogs barked, or the allowance for Express, or whether your walk is within it.
- The mailboxes are a clue, and "How to play" says so. Each is more than two feet clear of every circle, and some dog can reach the straight walk to it from the gate.

### Rolling and marking

- A drag or two clicks give two points, on the grass or beyond the fence, each to the nearest inch. The cart runs from fence to fence along their line, just as it showed while you aimed. If both are on or beyond one side of the fence, it runs along that side.
- A line doesn't show, and costs no roll, if it misses the yard or only meets a corner. The same goes if its points are within two feet of each other, measured along the fence when the cart would run there.
- The count is exactly the number of dogs whose circles touch the line inside the fence, with each dog counted once. A circle includes its rim. The barks come when the cart stops, so their timing gives nothing away.
- The cart lasts for half as many rolls again as par. Drawing can be undone, but a roll can't.
- Pointing at a count, tapping it or reaching it by keys picks out its line and its badge. The log is one stop for Tab, and the arrows move along it. A tap also scrolls the yard into sight, and its line stays picked until the focus moves or the cart rolls.
- Hunches are a sample of the ways that the dogs could be staked, so a dog can be where there's none. They're guessed from what you've been told, apart from the clue about the straight walk, and match a dog only by the counts or by chance. You can turn them off.
- You can draw a ring for each dog. Lines that your rings don't explain are tagged, as +1 or −1.

### Walking

- In Draw, a click or Enter takes the walk on to that point, and a drag takes it along its trail. A point in a mailbox's area, up to 18 inches to its side and 42 above it, means that mailbox. That can swing a safe leg into a circle.
- A letter is delivered only by a stop at its mailbox. A line that passes within two feet of a waiting mailbox steps aside to it and back, from a place that's rounded to the inch. So a silent line that's within two inches of a circle can still end in a bite.
- You can set off once the walk reaches every mailbox, with or without rings. You get one try, and nothing can be changed afterward.
- You're caught if, and only if, the walk touches a circle. The dog that's blamed is one that reaches the leg where the walk ends.
- A hidden tab starts no new sound. The walk waits for you to come back, and then goes on to the same report.

### Adjusting and straightening

- The Walk tool starts in Draw whenever you come to it from another tool, another yard or a reload. Its other mode is Adjust, where every stop that isn't at a mailbox is a corner.
- Adjusting never loses a mailbox that the walk had reached, or changes their order, and it leaves the rings alone.
- A press takes the nearest corner within 20 inches, or else the nearest leg, and the later one wins a tie. Presses and drags are measured from where the pointer really is, even on the sidewalk.
- A corner moves by as much as the drag, and a leg gets a new corner where the drag ends, both inside the fence. A drag of under six inches is a click, which removes a corner when it's let go. The picture and the length follow a longer drag, and the panel's advice changes when it's let go.
- Nothing snaps or steps aside to a mailbox. A corner that's dropped exactly on a waiting one becomes its stop. If the walk already stops there, it lands an inch below, and stays a corner.
- Straighten goes along the walk once, from the gate, always going straight to the latest stop that it can. It skips stops only if each is a corner at most a foot from the new leg, and that leg touches none of your rings, not even at the rim. So it never adds or moves a stop, or drops one at a mailbox, and the walk ends where it did. The rings stay as they are.
- Straighten knows nothing of the dogs, so it can take a safe walk into a circle that has no ring. A press is saved, and is one step for Undo, unless it drops nothing.

### Stamps

- One stamp is for an unbitten walk, one is for locating every dog, and one is for doing both in no more rolls than par. Those three make "First class!". An unfinished visit earns none.
- A ring locates a dog if its stake and its rope are each right to within three feet. One ring never locates two dogs.
- The fourth stamp is Express, for an unbitten walk that's within the allowance, and it can be earned in every yard. All four make "Special delivery!".
- A walk's length is the sum of its legs from the gate, steps aside included, each rounded to the nearest inch. The allowance is the length of the walk that clicking the safe route's corners draws, plus five feet. The report gives both, even after a bite.

### Stray presses

- From press to release, the yard keeps its place and size, unless you scroll or resize the window. So there's always room for a scrollbar, and a panel that shrinks on a scrolled page leaves a gap below it until you scroll up.
- A second finger calls off the drag, as Escape does, even if one of the two is off the yard. No finger then rolls or draws until they've all lifted, so a pinch changes nothing. The yard doesn't zoom.
- Set off ignores a press that begins within two seconds of the end of one on another button, and within 24 pixels of it, unless there was a press elsewhere between them. A count in the log is such a button, and so is any part of a dialog or its backdrop. Otherwise one press sets off, and a key always does.
- Undo and Redo stay where they are, whatever they take back or bring back, unless the warning about saving comes or goes.

### Saving

- The browser keeps your moves in the last 50 yards that you played. An older yard starts afresh, without warning.
- It also keeps your best on each street. That never falls, and rises only to what a visit has earned as it's saved. A finished visit is judged whenever it's opened, so an old one can gain Express while the best keeps its number.
- Resume offers only a street's latest yard, if that's unfinished. An earlier one needs its link, or Back.
- If a tab has missed another's moves in the same yard, its next move isn't made, and it shows those instead.
- If the browser can't save, the game goes on, with a warning for as long as that lasts.

## What's proved, and what's only tested

The game's logic is mostly proved, and the page around it is tested. A proof covers every input on which the code returns. For every rule, it's only tested that the page passes on what you did, that it shows and sounds the answer, and that a save gets through the browser's storage. Tests hear the tones that go to the speaker, and not what the browser makes of them.

| Rule | Proved | Only tested |
|-|-|-|
| Barks | Every count is exact. | |
| Aiming | The cart starts and stops within half an inch of where your line crosses the fence, or runs along a side. A line across the grass is refused only if it's too short or at a corner. | |
| Yards | Each has its street's dogs, ropes and mailboxes, and both clues hold. Each is checked for a safe route as it's made, and that route is never bitten. | All 4,995 are found, can be won by clicks or a drag, and are as they were published. |
| Same dogs | A new or resumed visit has its address's yard, and no move changes that. | A link opens the address that it names. |
| Secrets | Until you set off, a visit tells the page of the dogs only by the counts and mailboxes. | A few pairs of yards look, sound and save alike while their counts agree. Hunches and mailboxes are compared only with one dog. |
| Hunches | | They show promptly, and lead to every dog within par at each street's first house. Their first 50,000 random numbers don't run into the start of a yard's. |
| Rings | Dogs are located as above. | A drag puts a ring where it should, and there are never too many. |
| Drawing | A click keeps the earlier stops, misses no mailbox on the way, and ends within two feet of its target. It stays clear of a circle that its line misses by over two inches. | The mailboxes come in order, and a drag makes the right stops. |
| Adjusting | No mailbox is lost or reordered, and one corner at most is moved, added or removed. | A press takes the nearest corner or leg. The claim for that shares the code's measuring. |
| Straightening | It drops just the stops that it should, and a walk that touched no ring still touches none. | |
| One try | No move removes a roll, setting off needs every mailbox, and no move then changes anything. | |
| Bites and stamps | Bites, blame, lengths and all four stamps are decided as above. | Every allowance is measured along the right walk, is unchanged, and can be met. |
| Saving | A visit with no more rings than dogs resumes as it was saved. Other yards and bests are kept as above. | A tab catches up before it saves, and old saves open. |
| Stray presses | | Second presses, pinches, scrolling and scrollbars do no harm, in a few sizes of window. |
| A hidden tab | A tone starts only if the browser has just said that the tab shows. | The walk goes on afterward. |

The compiler also checks that the page has no way round these proofs when it reads or lays out a yard, seeds random numbers, rolls, sets off, saves or makes a sound (app.stet and package.stet). Nor can it set off without asking whether that's a second press. It isn't proved that the page gives nothing away by some other route, and the address does settle where the dogs are.

## Known limits

- A hunch can settle on a mailbox, where no dog can be, as at 12 Beagle Row.
- A double click on a dialog's button can fall through to the yard.
- A corner that ends a drag within six inches of its start is removed, even by keys.
- A drag is pulled to a mailbox that has had its stop, and neither Adjust nor Straighten can remove the second stop.
- A tab whose save has failed may never save again, and doesn't catch up with other tabs. A reload loses its unsaved moves, so those rolls and that walk can be tried again.
- If two tabs move within a few milliseconds, one move may be lost, and a browser that's killed can lose its last minute.
- Undo doesn't outlast a reload.
- A mistyped link silently opens the last yard.
- A ring can't be started in or near another, and dragging a rim on the sidewalk moves its ring.
- A swipe on the yard draws or rolls, and doesn't scroll.
- Stet's pages are experimental, and this one has only been tried in Chromium.

## The code

    stet test --scripts    # needs Chromium
    stet prove
    stet release           # writes the site to site/dist

These paths are in site/src.

- rules/ has the game and nearly all of its proofs, with no vars or views.
- game.stet makes the moves and saves them. cart_run.stet and finale.stet then play out a roll and the walk.
- pointers.stet and keys.stet move the hand in hand.stet, and each tool has its own file in hand/.
- pointers.stet also ignores a pinch, presses.stet spots a second press, and scrolling.stet keeps the page from jumping.
- board.stet and picture/ draw the yard, panel/ is the envelope beside it, and speaker.stet makes the sound.
- player.tests has the page tests' helpers, and example.tests plays the yard above. The project's test/ has scripts for what page tests can't do.

A save holds moves and not dogs, so the way that yards are laid out mustn't change. Run `stet test --js site/src/rules/street.tests` to try their fingerprints on the page's JavaScript too.

The page uses Stet's look, icons, tabs, dialogs, toasts, tooltips, shortcuts, list keys and undo. It leaves out extra/zoomable and extra/gestures, because they use a drag to pan, and here every drag draws. It leaves out extra/data_table, because the streets and the dogs are lists of at most five, with no columns to head or sort.
