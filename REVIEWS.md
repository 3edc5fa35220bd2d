# Reviews

Bugs 1 to 6 below are fixed, and so are the slow second click and the pinch. Straighten's question about mailboxes is settled. Bug 7 and the other gaps are still open.

## 2027-01-08, at 8ea908d

I played the built page in Chromium, by mouse, touch and keys, in windows from 360 to 1400 pixels wide.

- In 93 random yards, a separate model of the README's rules agreed with the page on every bark count (817 rolls, many of them grazes), adjustment (490), press of Straighten (141), Undo, length, save, bite and stamp. Each yard's safe route was two feet clear.
- I also tried odd links, Back during a roll, a drag and the walk, two tabs with one frozen, full storage, a 51st yard, the hunches with all 63 rolls used, and a walk of 1,000 stops. Those did as the README says.

Points are in inches from the fence's top left corner. Each case starts with nothing saved, and a phone is Chromium's touch emulation.

### Bugs, worst first

**1. On a phone, tapping Undo twice can set off, which spends the one try.**

- Input: at 390 × 844, open 3 Puppy Lane. In Mark, drag from (431, 192) to (577, 192). In Walk, tap (640, 330), (624, 144), (560, 15), (320, 15) and (264, 72), and then two stray points, (200, 200) and (430, 200). Tap the middle of Undo, and tap the same spot again, half a second to a second later.
- Right: both stray stops are undone, or at worst the second tap does nothing. The player never chose to set off, and that can't be taken back.
- Seen: after the first tap the buttons move up by 32 pixels, and the second tap presses Set off. The visit is saved as finished, with (200, 200) still on the walk. It's the same at 360 × 800, 375 × 812 and 412 × 915. A second tap within 0.45 s does nothing.

**2. On a scrolled page, the cart can roll along a line that the player didn't draw.**

- Input: at 412 × 915, open 3 Puppy Lane and scroll to the bottom, where the whole yard still shows. Drag from (100, 550) to (400, 550). While that cart is rolling, start a level drag from (100, 450) to (400, 450), and let go after the first count comes.
- Right: the second roll is from (0, 450) to (720, 450), and is silent, as it is without scrolling. The README says "The cart runs along the line that the player drew".
- Seen: the yard jumps 55 pixels under the finger. The roll is from (0, 488) to (720, 216), gets one bark, and is spent. It also happens at 390 × 844, and with a mouse at 1280 × 560.

**3. On a scrolled page, a ring that's being dragged jumps by several feet just as it comes to fit the lines.**

- Input: at 412 × 915, open 3 Puppy Lane, and roll from (100, 100) to (400, 100). In Mark, drag from (430, 250) to (550, 250). Scroll to the bottom, where the whole yard still shows, and slowly drag the ring's stake up by 40 inches (20 pixels).
- Right: the ring moves by as much as the drag, to (430, 210), as it does without scrolling.
- Seen: when the panel changes to "Every line fits", the yard jumps under the finger, and the ring is saved at (430, 163). That's nearly four feet off, and a dog is located only within three. With all 15 rolls used at 390 × 844, a jump was nearly nine feet. It also happens with a mouse at 1280 × 560.

**4. In some yards, a reload briefly draws the hidden dog's exact circle as a hunch.**

- Input: open 12 Puppy Lane, make 12 rolls, and reload. It also happens at houses 1, 3, 5, 7, 8, 13, 14 and 15, after as many rolls as the house's number. So the game's first yard does it after three rolls.
- Right: "The player learns only the counts, until setting off." A hunch should be a guess from the counts.
- Seen: a hunch is drawn at (529, 468) with a rope of 118, which is the dog to the inch. With my 12 rolls it was the only circle in the first frame. It then glides away as the others appear, and was six inches off after a tenth of a second. That's faint and brief, so few players would notice.

### For the owner to decide

The README allows each of these, or doesn't rule it out. I saw them all, and each could hurt a player.

- **A line that the page calls safe can end in a bite.** At 3 Puppy Lane, roll from (360, 576) to (242, 0): "silence. That line is safe." Click (242, 0) in Walk, and then the other mailbox. The walk steps aside at (258, 73), and Biscuit bites on the first leg. Only the README tells of the two inches' margin.
- **A mailbox's area can swing a safe leg into a dog.** At 254 Puppy Lane, the line from the gate to (185, 199) is 23 inches clear. A click there goes to the mailbox at (168, 240), and is bitten.
- **A drag is pulled to a mailbox too, even one that has had its stop.** At 41 Terrier Terrace, click (216, 576), (120, 480) and (40, 440), and drag on to (200, 440). The walk dips 40 inches to (120, 480) again. Neither Adjust nor Straighten can remove that stop, which bears on the README's open question.
- **Straighten can turn a safe walk into a bite,** if the dog has no ring, as in the ticket's case 7. The page gives no warning of that.
- **A tab whose save has failed may never save again.** Fill the storage, roll, free the storage, and roll in a second tab. The first tab's later moves still aren't saved, though its warning stays up. A walk that wasn't saved can be tried again after a reload, with the dogs known.
- **Work can go without a warning.** Playing a 51st yard erases the oldest, even if it's half done. After Clear and a reload, Undo can't bring the walk back.
- **A mistyped link opens another yard without saying so.** `?street=Puppy&house=5` and `?street=puppy&house=1000` open the yard that was last played.
- **A ring can't be started inside another, or within 20 inches of its rim.** At 135 Beagle Row, ring the dog at (384, 399) with 144 inches. A drag from the other dog's stake, (539, 359), then stretches the first ring. Just two of the 4,995 yards have a stake that near another dog's circle.

## 2027-01-08, second review, at 057ceea

I played the built page in Chromium, looking where the first review didn't. The code is unchanged since then, so its four bugs stand.

- I tried a hidden tab, scrollbars, twelve window sizes with phones on their sides among them, double clicks on dialogs, and the hunches at each roll up to par in 32 yards.
- These showed no fault: shortcuts under the help dialog, Enter pressed again and again on the drawing buttons, blocked storage, Back to a page that the browser had cached, and letting go outside the window. All 4,995 yards opened, each in under a tenth of a second. Some 4,800 random steps that mixed keys into mouse drags gave no panic, and the drawing matched the save at all 120 checks.

Points are in inches, as above. Each case starts with nothing saved, in a window of 1400 × 900 unless it says otherwise.

### Bugs, worst first

**5. Switch tabs during the walk, and the dog barks until you come back.**

- Input: at 3 Puppy Lane, with the sound on as it is at first, click (640, 330), (624, 144), (560, 15), (320, 15) and (264, 72) in Walk. Press Set off, and a second and a half later, while the dog is barking, switch to another tab.
- Right: the barking stops, because the walk has either paused or ended. The whole walk takes about five seconds.
- Seen: the walk pauses, but the hidden tab barks 100 times a minute at full volume. It had barked 698 times after seven minutes, and stopped only once I went back.

**6. On a small laptop, a scrollbar moves the yard under a drag, though the page isn't scrolled.**

This does the harm of bugs 2 and 3 with no scrolling, and the yard moves sideways. It needs scrollbars that take up room, and a window that's about as tall as the panel, so the heights may vary with the fonts.

- Input: at 1280 × 600, open 3 Puppy Lane, and drag from (100, 550) to (400, 550). While that cart is rolling, press at (275, 450). After the count comes, drag straight down to (275, 550), and let go.
- Right: the second roll is from (275, 0) to (275, 600), and is silent, as it is at 1280 × 900. "The cart runs along the line that the player drew."
- Seen: the scrollbar goes, and the yard moves 7.5 pixels. The roll is from (325, 0) to (259, 600), gets one bark, and is spent. A roll is bent at 1366 × 625 too, at 3 Terrier Terrace.
- Rings need no hurry. At 1280 × 600, open 1 Mastiff Hill, roll from (100, 100) to (400, 100), and wait. In Mark, drag from (300, 250) to (400, 250). The rope should be 100 inches, and is 111.

**7. A hunch can settle on top of a mailbox, where no dog can be.**

- Input: at 7 Mastiff Hill, roll from x = 100 to x = 400 along y = 50, 150, 250, 350 and 450, in that order and three seconds apart.
- Right: every hunch is more than two feet clear of every mailbox. The README says that the hunches use that fact, and that they "show ways that the dogs could be staked".
- Seen: a hunch has a dog at (435, 187) on 63 inches of rope, so the mailbox at (456, 144) is 15 inches inside its circle. It was still there after 20 seconds, in both of two runs.
- At 12 Beagle Row, make those rolls and one along y = 550, and then roll down x = 60, 160 and so on to 660. Two of the 17 hunches that show then cover a mailbox, one by 50 inches. Most yards showed no such hunch once the hunches had settled.

### For the owner to decide

I saw each of these, and the README doesn't rule them out.

- **A double click on a dialog's button falls through to the yard.** With bug 5's safe walk drawn, double click "Back to the yard" in the help. The walk gains a stop at (705, 600), and ends in a bite unless that's undone. A double click on "New yard" for Beagle Row begins a line, so the player's first click there spends a roll.
- **A slow second click on "Draw the walk" sets off,** much as in bug 1, but on a desk. Ring the dog, draw that safe walk, go back to Mark, and click "Draw the walk" twice, 0.7 s apart.
- **On a phone, pinching the yard to zoom spends a roll,** and doesn't zoom. A swipe that's meant to scroll spends one too. Seen at 390 × 844, in Roll.
- **A small adjustment removes the corner.** On that safe walk, take hold of (640, 330) with Enter, press Shift+Right twice, and press Enter. The corner is gone, rather than four inches over. Dragging it ten feet away and back again also removes it.
- **A rim that's on the sidewalk moves its ring, and doesn't stretch it.** In Mark, drag from (120, 300) to (280, 300), and then drag the rim from (−40, 300) to (20, 300). The stake moves 20 inches, and the rope stays at 160, though the panel says "stretch it by its rim".
