// The player learns only the counts. These tests play two yards that have different dogs, and
// expect the same page and the same sounds from both for as long as the counts agree.
import random
import test_tabs { BrowserTab, css, wait }
import ./player {
  Ear, attributes, drag, draw_walk, finish, logged_barks, open_game, press_keys, reported_lengths,
  roll_across, shown_length, start_drag, walk,
}
import ./rules/geometry { Line }
import ./rules/samples { line }
import ./rules/street { Address, HouseNumber, Street }
import ./rules/yard { Dog, count_barks }
import ./speaker { Speaker, Tone }

with test_tabs, Speaker = Ear {}

// These two on Puppy Lane have the same mailboxes. The first one's dog is at (174, 372) on 149
// inches, and the second's at (223, 198) on 97.
const twin_houses = (569, 672)

// A test can't list an element's attributes, so these are the ones that it asks for.
const attribute_names: List<Text> = [
  "class", "id", "role", "title", "hidden", "disabled", "href", "data-tip", "aria-label",
  "aria-hidden", "aria-selected", "transform", "d", "points", "x", "y", "cx", "cy", "r", "rx", "ry",
  "x1", "y1", "x2", "y2", "width", "height", "fill", "stroke", "stroke-width", "opacity",
]

// A line for this element and for each one inside it, whether or not they show.
fn list_elements(tab: BrowserTab, path: Str, names: [Text], reads_grass: Bool) -> List<Text> {
  values = names.filter_map(name => "{name}={try tab.attribute(css(path), name)}")
  var lines: List<Text> = ["{path} {values.join(" ")}"]
  children = tab.count(css("{path} > *"))
  if children == 0 or (values.has("class=backdrop") and not reads_grass) { return lines }

  if tab.count(css("{path} > title")) > 0 { lines.push(tab.name_of(css(path))) }
  names_inside = names.filter(name => tab.count(css("{path} [{name}]")) > 0)
  for place in 1..=children {
    lines += list_elements(tab, "{path} > :nth-child({place})", names_inside, reads_grass)
  }

  lines
}

type Sign = shown(Text) | sounded(Tone) | tones_so_far(Size)

// All that's on the page, in the logbook or has been heard, apart from the house's number. The
// grass and the styles are read only if they're asked for, since that takes longer.
fn whole_page(
  tab: BrowserTab,
  house: Int,
  reads_styles: Bool = false,
  reads_grass: Bool = false,
) -> List<Sign> {
  names = if reads_styles { attribute_names + ["style"] } else { attribute_names }
  saved = (tab.stored(:local, "logbook") else "").replace(`"number":` + "{house}", "")
  var lines = list_elements(tab, "body", names, reads_grass) + tab.texts(player.yard())
  lines += [tab.title(), tab.screen(), saved]
  for edit text in lines {
    for street in Street.all { text = text.replace("{house} {street.title}", "") }
    text = text.replace("house={house}", "")
  }

  lines.map(text => Sign.shown(text)) + Speaker.tones.map(tone => Sign.sounded(tone))
}

fn expect_same(one: [Sign], other: [Sign]) {
  for i in 0..min(one.size, other.size) { expect one[i] == other[i] }
  expect one.size == other.size
}

fn expect_twins_alike(play: fn(BrowserTab, Int) -> List<Sign>) {
  seen = [twin_houses.0, twin_houses.1].map(house => {
    Speaker.tones.clear()
    play(open_game("/?street=puppy&house={house}", browser: "house {house}"), house)
  })

  expect_same(seen[0], seen[1])
}

test "barks and hunches are the same in two yards whose counts agree" {
  set_time_limit(240s)
  expect_twins_alike((tab, house) => {
    // This rolls along y = 288, which is deep in one circle and grazes the other.
    press_keys(tab, "up enter left left left enter")
    wait(1.2s)
    expect tab.texts(css(".shout")) == ["Woof!"]
    var seen = whole_page(tab, house)
    wait(10s)
    expect logged_barks(tab) == ["1"] and tab.count(css(".hunch.fitting")) == 20
    seen + whole_page(tab, house)
  })
}

test "nothing shows whether a ring is right or a walk is safe, before setting off" {
  set_time_limit(240s)
  expect_twins_alike((tab, house) => {
    // This ring locates the second dog, and not the first.
    press_keys(tab, "2 {"left ".repeat(11)}{"up ".repeat(8)}enter enter")
    expect attributes(tab, ".ring", ["transform"]) == "translate(228 204)"
    var seen = whole_page(tab, house)

    // This walk is safe from the first dog, and not from the second.
    press_keys(tab, "3 {"right ".repeat(7)}enter {"up ".repeat(11)}enter {"left ".repeat(22)}enter")
    expect walk(tab) == "360,576 312,204 312,72 264,72 48,72"

    // The list of streets would show a stamp that was counted too soon.
    tab.click("Streets")
    seen + whole_page(tab, house)
  })
}

test "a walk is straightened alike, whether or not that takes it into a dog's circle" {
  set_time_limit(240s)
  expect_twins_alike((tab, house) => {
    // The corner keeps this walk clear of the second dog. The first can't reach it either way.
    draw_walk(tab, [(326, 198), (300, 72)])
    tab.click("Adjust")
    tab.click("Straighten")
    expect walk(tab) == "360,576 300,72"
    expect count_barks(dogs_at(house, :puppy), line(360, 576, 300, 72))
      == if house == twin_houses.0 { 0 } else { 1 }
    whole_page(tab, house)
  })
}

test "a count that differs doesn't show while aiming, or until the cart has stopped" {
  set_time_limit(120s)
  expect_twins_alike((tab, house) => {
    press_keys(tab, "enter left left left")
    var seen = whole_page(tab, house)
    press_keys(tab, "enter")
    wait(600ms)
    seen += whole_page(tab, house)
    wait(1s)
    expect logged_barks(tab) == [if house == twin_houses.0 { "1" } else { "0" }]
    seen
  })
}

test "neither the grass nor a pointer that's held over a stake shows that it's there" {
  set_time_limit(240s)
  expect_twins_alike((tab, house) => {
    roll_across(tab, 250)
    tab.click("Mark")
    start_drag(tab, (174, 372), (175, 372))
    whole_page(tab, house, reads_styles: true, reads_grass: true)
  })
}

// These two have the same mailboxes, and this walk is safe in both.
test "nothing tells the allowance, or whether the walk is within it, before setting off" {
  set_time_limit(240s)
  seen = [(197, "76 ft 0 in"), (809, "127 ft 2 in")].map(((house, allowance)) => {
    Speaker.tones.clear()
    tab = open_game("/?street=puppy&house={house}", browser: "house {house}")
    draw_walk(tab, [(120, 400), (264, 72), (300, 20), (540, 20), (576, 72)])
    expect shown_length(tab) == "85 ft 2 in"
    var signs = whole_page(tab, house, reads_styles: true)

    // This drag takes the walk within the first yard's allowance.
    tab.click("Adjust")
    start_drag(tab, (120, 400), (280, 300))
    expect shown_length(tab) == "73 ft 6 in"
    signs += whole_page(tab, house)
    tab.press("escape")
    tab.pointer_up()

    for dialog in ["Streets", "How to play"] {
      tab.click(dialog)
      signs.push(:shown(tab.texts(css("dialog")).join("")))
      tab.press("escape")
    }

    finish(tab)
    expect reported_lengths(tab) == ["85 ft 2 in", allowance]
    expect tab.texts(css(".stamp.earned")).join(", ")
      == if house == 809 { "Walked unbitten, Express" } else { "Walked unbitten" }
    signs
  })

  expect_same(seen[0], seen[1])
}

fn dogs_at(house: HouseNumber, street: Street) -> List<Dog> {
  Address { street, number: house }.lay_out().dogs
}

fn who_barks(dogs: [Dog], rolled: Line) -> List<Bool> { dogs.map(dog => dog.reaches(rolled)) }

// The page while each roll's barks are showing. No two yards with several dogs have the same
// mailboxes, so this leaves those out, and the hunches, which keep clear of them.
fn roll_and_look(house: HouseNumber, street: Street, lines: [Line]) -> List<Sign> {
  Speaker.tones.clear()
  tab = open_game("/?street={street.name}&house={house}", browser: "house {house}")
  tab.store(:local, "settings", `{"shows_hunches":false,"has_sound":true}`)

  var seen = List<Sign>()
  for rolled in lines {
    drag(tab, (rolled.from.x, rolled.from.y), (rolled.to.x, rolled.to.y))

    // This hears when the barks come, too.
    for _ in 0..28 {
      wait(50ms)
      seen.push(:tones_so_far(Speaker.tones.size))
    }

    expect tab.has_text(css(".shout"), "Woof!")
    seen += whole_page(tab, house, reads_styles: true)
  }

  for mailbox in Address { street, number: house }.lay_out().mailboxes {
    for edit sign in seen {
      if edit sign is :shown(text) {
        text = text.replace("translate({mailbox.x} {mailbox.y})", "")
      }
    }
  }

  seen
}

test "a bark looks and sounds the same, whichever of two dogs it came from" {
  set_time_limit(240s)
  lines = [line(0, 120, 720, 120), line(0, 400, 720, 400)]
  expect lines.map(rolled => who_barks(dogs_at(6, :beagle), rolled))
    == [[false, true], [true, false]]
  expect lines.map(rolled => who_barks(dogs_at(59, :beagle), rolled))
    == [[true, false], [false, true]]

  expect_same(roll_and_look(6, :beagle, lines), roll_and_look(59, :beagle, lines))

  // Each roll has a rumble, and two tones for its bark.
  expect Speaker.tones.size == 6 and Speaker.tones[..3] == Speaker.tones[3..]
}

test "nothing shows or sounds which of five dogs were among those that barked" {
  set_time_limit(240s)
  (one, other) = (dogs_at(998, :mastiff), dogs_at(999, :mastiff))
  dog = each(0..5)
  barks = 1 + dog % 2

  // This looks for a line with that count in both yards, where this dog barks in just one.
  var rng = random.new(dog)
  lines = List.filled_by(2000, _ => line(0, rng.below(600), 720, rng.below(600)))
  telling = lines.first_where(rolled => {
    [one, other].all(dogs => count_barks(dogs, rolled) == barks)
      and one[dog].reaches(rolled) != other[dog].reaches(rolled)
  }) else panic("some line tells the yards apart")

  expect_same(roll_and_look(998, :mastiff, [telling]), roll_and_look(999, :mastiff, [telling]))
  expect Speaker.tones.size == 1 + 2 * barks
}
