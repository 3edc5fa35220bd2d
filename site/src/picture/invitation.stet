// What a yard shows before the first roll: a warning, and a mime of the drag to make.
import ./frame { Spot }
import ./post { Cart }

pub view Invitation(dogs: Size) {
  <g class="invitation" aria-hidden="true">
    <text class="warning-sign" x="360" y="285">
      {if dogs == 1 { "A dog is" } else { "{dogs} dogs are" }} " tied up in this grass."
    </text>
    <text x="360" y="322">"Drag a line, and listen for barks."</text>
    <g transform="translate(220 410) rotate(-7)">
      <path d="M0 0H280"/>
      <g class="mime"><Cart spot={Spot { x: 0.0, y: 0.0 }} degrees={0.0}/></g>
    </g>
  </g>
}
