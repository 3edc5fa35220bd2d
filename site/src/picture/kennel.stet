// Drawings of the dogs, and their names.
import ../rules/street { Address }
import ../rules/yard { Dog }
import ./frame { Spot }
import ./journey { dog_spot, is_straining }

const names: List<Text> = [
  "Waffles", "Duchess", "Pickle", "Biscuit", "Moose", "Noodle", "Pepper", "Bruno", "Olive", "Gravy",
  "Mabel", "Ziggy", "Euclid",
]

const coats = 5

pub data Character { name: Text, coat: Int }

// No two dogs in a yard share a name or a coat.
pub fn Character.new(address: Address, index: Int) -> Character {
  number = address.number + 7 * Int(address.street) + index
  Character { name: names[number % names.size], coat: number % coats }
}

// The ground that a dog has worn bare is exactly its circle.
pub view Patch(dog: Dog) {
  <circle class="patch" cx={dog.stake.x} cy={dog.stake.y} r={dog.rope}/>
}

pub view TetheredDog(dog: Dog, character: Character, carrier: Spot) {
  stake = Spot(dog.stake)
  nose = dog_spot(dog, carrier)
  collar = nose.toward(stake, 20.0 / F64(dog.rope))
  sag = (F64(dog.rope) - stake.distance(nose)) * 1.2
  middle = stake.toward(collar, 0.5)

  <path class="rope" d="M{stake.x} {stake.y}Q{middle.x} {middle.y + sag} {collar.x} {collar.y}"/>
  <g transform={stake.placement()}>
    <path class="stake" d="M-4 -14h8v12l-4 6l-4 -6z"/>
    <text class="name" y={if collar.y > stake.y { -26 } else { 35 }}>
      {character.name}
    </text>
  </g>
  <g transform="{collar.placement()} scale({if carrier.x < stake.x { -1 } else { 1 }} 1)">
    <Hound coat={character.coat} is_barking={is_straining(dog, carrier)}/>
  </g>
}

// A dog that faces right, with its collar at the origin.
pub view Hound(coat: Int, is_barking: Bool = false) {
  <g class="hound coat-{coat}" class.barking={is_barking}>
    <path class="tail marking" d="M-26 4q-11 -3 -9 -17q3 9 11 11z"/>
    <path class="marking" d="M-19 8v13h6v-13zM-1 8v13h6v-13z"/>
    <path d="M0 -4h-19q-10 0 -10 10v16h8v-8h13v8h8v-9q5 -3 5 -11z"/>
    <path class="collar" d="M-5 -4l10 7"/>
    <path class="jaw" d="M6 -5h13q0 5 -6 5h-7z"/>
    <circle cx="5" cy="-10" r="10"/>
    <path class="pale" d="M10 -12h9q4 0 4 4t-5 5h-8q-3 -4 0 -9z"/>
    <path class="marking" d="M1 -19q-9 -1 -9 9q0 8 5 7q5 -4 4 -16z"/>
    <circle class="dot" cx="8" cy="-14" r="1.1"/>
    <circle class="dot" cx="22" cy="-10.5" r="2"/>
    if is_barking { <path class="noise" d="M28 -17l5 -4M30 -10h6M28 -3l5 4"/> }
  </g>
}

pub view Portrait(coat: Int) {
  <svg class="portrait" viewBox="-40 -23 66 46" aria-hidden="true"><Hound coat={coat}/></svg>
}
