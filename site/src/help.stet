// The dialog that explains the game.
import widgets/dialog
import widgets/shortcuts
import ./keys
import ./picture/kennel { Hound }
import ./rules/allowance { leeway }
import ./rules/geometry { foot }
import ./rules/outcome { tolerance }
import ./rules/yard { elbow_room }

pub view Help(on.close) {
  <dialog.Dialog class="help" aria-label="How to play" on.close={on.close()}>
    <h2 tabindex="-1" autofocus>"How to play"</h2>
    <Example/>
    <ol>
      <li>
        <b>"Roll"</b>
        " the cart along straight lines. You learn how many dogs' circles touch each line, and nothing else. A graze counts, and stakes never move. Point at a count in the log, or tap it, to find its line."
      </li>
      <li>
        <b>"Mark"</b>
        " each dog with a ring. It's located if the stake and the length of the rope are both right to within {tolerance / foot} feet."
      </li>
      <li>
        <b>"Walk"</b>
        " to every mailbox, keeping your dotted line out of the dogs' circles. There's always a safe route that's {2 * elbow_room / foot} feet wide."
      </li>
    </ol>
    <p>
      "The mailboxes are a clue. Each mailbox is more than two feet clear of every dog's circle, and some dog can reach the straight walk to it from the gate."
    </p>
    <p>
      "There's a stamp for a safe walk, one for locating every dog, and one for doing both in no more rolls than par."
    </p>
    <p>
      "The fourth stamp, " <b>"Express"</b>
      ", is for an unbitten walk that's no longer than the yard's allowance. That's the walk along its safe route, plus {leeway / foot} feet, and it's secret until you set off. Express needs neither rings nor par."
    </p>
    <p>
      "To shorten a walk, choose " <b>"Adjust"</b>
      " in the Walk tool. Drag a corner to move it, drag a leg to give it a new corner, or click a corner to remove it. The gate and the stops at mailboxes stay put, and a mailbox that's only passed stays waiting. "
      <b>"Straighten"</b>
      " drops the corners that are within a foot of a straight leg, if that leg touches none of your rings."
    </p>
    <details>
      <summary>"Keyboard"</summary>
      <p>
        "In the yard, the arrows move a cursor, and Shift makes their steps small. Press Enter at two points of a line, at each end of a drag on a ring, or at each corner of the walk. In Adjust, Enter takes hold of a corner or a leg, and lets go. Press it twice on a corner to remove that."
      </p>
      <p>"In the log, the arrows go from count to count, and pick out each one's line."</p>
      <shortcuts.Sheet commands={keys.commands}/>
    </details>
    <footer><button class="primary" on.click={on.close()}>"Back to the yard"</button></footer>
  </dialog.Dialog>
}

view Example() {
  <svg
    viewBox="0 0 520 170"
    role="img"
    aria-label="Two dogs' circles, and lines that touch one, both and neither of them"
  >
    for coat, (x, y, rope) in [(150, 72, 58), (350, 90, 44)] key coat {
      <g transform="translate({x} {y})">
        <circle class="reach" r={rope}/>
        <g transform="translate(6 -10) scale(0.9)"><Hound coat={coat}/></g>
      </g>
    }
    for barks, y in [152, 24, 112] key barks {
      <g class="barks-{barks}" transform="translate(0 {y})">
        <path d="M0 0H485"/>
        <circle class="heard" cx="496" r="13"/>
        <text x="496">"{barks}"</text>
      </g>
    }
  </svg>
}
