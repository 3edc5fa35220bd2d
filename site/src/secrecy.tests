// The player learns only the counts. These tests play two yards that have the same mailboxes and
// different dogs, and expect the same page from both for as long as the counts agree.
import test_tabs { BrowserTab, css, wait }
import ./player { attributes, logged_barks, open_game, roll_across, start_drag }

with test_tabs

// The first one's dog is at (174, 372) on 149 inches, and the second's at (223, 198) on 97.
const twin_houses = (569, 672)

// A test can't list an element's attributes, so these are the ones that it asks for.
const attribute_names: List<Text> = [
  "class", "id", "role", "title", "hidden", "disabled", "href", "data-tip", "aria-label",
  "aria-hidden", "aria-selected", "transform", "d", "points", "x", "y", "cx", "cy", "r", "rx", "ry",
  "x1", "y1", "x2", "y2", "width", "height", "fill", "stroke", "stroke-width", "opacity",
]

// A line for this element and for each one inside it, whether or not they show.
fn list_elements(tab: BrowserTab, path: Str, names: [Text], reads_grass: Bool) -> List<Text> {
  values = names.filter_map(name => "{name}={try tab.attribute(css(path), name)}")
  var lines: List<Text> = ["{path} {values.join(" ")}"]
  children = tab.count(css("{path} > *"))
  if children == 0 or (values.has("class=backdrop") and not reads_grass) { return lines }

  names_inside = names.filter(name => tab.count(css("{path} [{name}]")) > 0)
  for place in 1..=children {
    lines += list_elements(tab, "{path} > :nth-child({place})", names_inside, reads_grass)
  }

  lines
}

// All that's on the page and in the logbook, apart from the house's number. The grass is slow to
// read, and styles need Chromium, so only a thorough look has those.
fn whole_page(tab: BrowserTab, house: Int, is_thorough: Bool = false) -> List<Text> {
  names = if is_thorough { attribute_names + ["style"] } else { attribute_names }
  saved = (tab.stored(:local, "logbook") else "").replace(`"number":` + "{house}", "")
  lines = list_elements(tab, "body", names, is_thorough) + [tab.title(), tab.screen(), saved]
  lines.map(line => line.replace("{house} Puppy Lane", "").replace("house={house}", ""))
}

fn expect_twins_alike(play: fn(BrowserTab, Int) -> List<Text>) {
  seen = [twin_houses.0, twin_houses.1].map(house => {
    play(open_game("/?street=puppy&house={house}", browser: "house {house}"), house)
  })

  for i in 0..min(seen[0].size, seen[1].size) { expect seen[0][i] == seen[1][i] }
  expect seen[0].size == seen[1].size
}

fn press_keys(tab: BrowserTab, keys: Str) {
  for key in keys.split(' ') { tab.press_in(player.yard(), key) }
}

test "barks and hunches are the same in two yards whose counts agree" {
  set_time_limit(240s)
  expect_twins_alike((tab, house) => {
    tab.click("Turn sound off")

    // This rolls along y = 288, which is deep in one circle and grazes the other.
    press_keys(tab, "up enter left left left enter")
    wait(1.2s)
    expect tab.texts(css(".shout")) == ["Woof!"]
    var seen = whole_page(tab, house)
    wait(10s)
    expect logged_barks(tab) == ["1"] and tab.count(css(".hunch.fitting")) == 20
    seen + whole_page(tab, house)
  })
}

test "nothing shows whether a ring is right or a walk is safe, before setting off" {
  set_time_limit(240s)
  expect_twins_alike((tab, house) => {
    // This ring locates the second dog, and not the first.
    press_keys(tab, "2 {"left ".repeat(11)}{"up ".repeat(8)}enter enter")
    expect attributes(tab, ".ring", ["transform"]) == "translate(228 204)"
    var seen = whole_page(tab, house)

    // This walk is safe from the first dog, and not from the second.
    press_keys(tab, "3 {"right ".repeat(7)}enter {"up ".repeat(11)}enter {"left ".repeat(22)}enter")
    expect attributes(tab, ".swath", ["points"]) == "360,576 312,204 312,72 264,72 48,72"

    // The list of streets would show a stamp that was counted too soon.
    tab.click("Streets")
    seen + whole_page(tab, house)
  })
}

test "a count that differs doesn't show while aiming, or until the cart has stopped" {
  set_time_limit(120s)
  expect_twins_alike((tab, house) => {
    tab.click("Turn sound off")
    press_keys(tab, "enter left left left")
    var seen = whole_page(tab, house)
    press_keys(tab, "enter")
    wait(600ms)
    seen += whole_page(tab, house)
    wait(1s)
    expect logged_barks(tab) == [if house == twin_houses.0 { "1" } else { "0" }]
    seen
  })
}

test "neither the grass nor a pointer that's held over a stake shows that it's there" {
  set_time_limit(240s)
  expect_twins_alike((tab, house) => {
    roll_across(tab, 250.0)
    tab.click("Mark")
    start_drag(tab, (174.0, 372.0), (175.0, 372.0))
    whole_page(tab, house, is_thorough: true)
  })
}
