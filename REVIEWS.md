# Reviews

## 2027-01-08, at 8ea908d

I played the built page in Chromium, by mouse, touch and keys, in windows from 360 to 1400 pixels wide.

- In 93 random yards, a separate model of the README's rules agreed with the page on every bark count (817 rolls, many of them grazes), adjustment (490), press of Straighten (141), Undo, length, save, bite and stamp. Each yard's safe route was two feet clear.
- I also tried odd links, Back during a roll, a drag and the walk, two tabs with one frozen, full storage, a 51st yard, the hunches with all 63 rolls used, and a walk of 1,000 stops. Those did as the README says.

Points are in inches from the fence's top left corner. Each case starts with nothing saved, and a phone is Chromium's touch emulation.

### Bugs, worst first

**1. On a phone, tapping Undo twice can set off, which spends the one try.**

- Input: at 390 × 844, open 3 Puppy Lane. In Mark, drag from (431, 192) to (577, 192). In Walk, tap (640, 330), (624, 144), (560, 15), (320, 15) and (264, 72), and then two stray points, (200, 200) and (430, 200). Tap the middle of Undo, and tap the same spot again, half a second to a second later.
- Right: both stray stops are undone, or at worst the second tap does nothing. The player never chose to set off, and that can't be taken back.
- Seen: after the first tap the buttons move up by 32 pixels, and the second tap presses Set off. The visit is saved as finished, with (200, 200) still on the walk. It's the same at 360 × 800, 375 × 812 and 412 × 915. A second tap within 0.45 s does nothing.

**2. On a scrolled page, the cart can roll along a line that the player didn't draw.**

- Input: at 412 × 915, open 3 Puppy Lane and scroll to the bottom, where the whole yard still shows. Drag from (100, 550) to (400, 550). While that cart is rolling, start a level drag from (100, 450) to (400, 450), and let go after the first count comes.
- Right: the second roll is from (0, 450) to (720, 450), and is silent, as it is without scrolling. The README says "The cart runs along the line that the player drew".
- Seen: the yard jumps 55 pixels under the finger. The roll is from (0, 488) to (720, 216), gets one bark, and is spent. It also happens at 390 × 844, and with a mouse at 1280 × 560.

**3. On a scrolled page, a ring that's being dragged jumps by several feet just as it comes to fit the lines.**

- Input: at 412 × 915, open 3 Puppy Lane, and roll from (100, 100) to (400, 100). In Mark, drag from (430, 250) to (550, 250). Scroll to the bottom, where the whole yard still shows, and slowly drag the ring's stake up by 40 inches (20 pixels).
- Right: the ring moves by as much as the drag, to (430, 210), as it does without scrolling.
- Seen: when the panel changes to "Every line fits", the yard jumps under the finger, and the ring is saved at (430, 163). That's nearly four feet off, and a dog is located only within three. With all 15 rolls used at 390 × 844, a jump was nearly nine feet. It also happens with a mouse at 1280 × 560.

**4. In some yards, a reload briefly draws the hidden dog's exact circle as a hunch.**

- Input: open 12 Puppy Lane, make 12 rolls, and reload. It also happens at houses 1, 3, 5, 7, 8, 13, 14 and 15, after as many rolls as the house's number. So the game's first yard does it after three rolls.
- Right: "The player learns only the counts, until setting off." A hunch should be a guess from the counts.
- Seen: a hunch is drawn at (529, 468) with a rope of 118, which is the dog to the inch. With my 12 rolls it was the only circle in the first frame. It then glides away as the others appear, and was six inches off after a tenth of a second. That's faint and brief, so few players would notice.

### For the owner to decide

The README allows each of these, or doesn't rule it out. I saw them all, and each could hurt a player.

- **A line that the page calls safe can end in a bite.** At 3 Puppy Lane, roll from (360, 576) to (242, 0): "silence. That line is safe." Click (242, 0) in Walk, and then the other mailbox. The walk steps aside at (258, 73), and Biscuit bites on the first leg. Only the README tells of the two inches' margin.
- **A mailbox's area can swing a safe leg into a dog.** At 254 Puppy Lane, the line from the gate to (185, 199) is 23 inches clear. A click there goes to the mailbox at (168, 240), and is bitten.
- **A drag is pulled to a mailbox too, even one that has had its stop.** At 41 Terrier Terrace, click (216, 576), (120, 480) and (40, 440), and drag on to (200, 440). The walk dips 40 inches to (120, 480) again. Neither Adjust nor Straighten can remove that stop, which bears on the README's open question.
- **Straighten can turn a safe walk into a bite,** if the dog has no ring, as in the ticket's case 7. The page gives no warning of that.
- **A tab whose save has failed may never save again.** Fill the storage, roll, free the storage, and roll in a second tab. The first tab's later moves still aren't saved, though its warning stays up. A walk that wasn't saved can be tried again after a reload, with the dogs known.
- **Work can go without a warning.** Playing a 51st yard erases the oldest, even if it's half done. After Clear and a reload, Undo can't bring the walk back.
- **A mistyped link opens another yard without saying so.** `?street=Puppy&house=5` and `?street=puppy&house=1000` open the yard that was last played.
- **A ring can't be started inside another, or within 20 inches of its rim.** At 135 Beagle Row, ring the dog at (384, 399) with 144 inches. A drag from the other dog's stake, (539, 359), then stretches the first ring. Just two of the 4,995 yards have a stake that near another dog's circle.
