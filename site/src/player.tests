// What the page tests share: ways to open a yard, to play it and to read the page back, and the
// walks that several of them draw.
import json
import random
import test_tabs { BrowserTab, css, open_blank_tab, wait }
import ./rules/cart
import ./rules/logbook { Logbook }
import ./rules/samples { place }
import ./rules/sketch { Sketch }
import ./rules/street { Address }
import ./rules/visit { Visit }
import ./speaker { Speaker, Tone }

// Where a test points, in inches from the fence's top left corner. It may be on the sidewalk.
pub type Inches = (Int, Int)

// Yards and walks

// The first yard has a dog at (431, 192) on a rope of 146 inches, and mailboxes at (624, 144) and
// (264, 72). This walk is safe there.
pub const safe_walk: List<Inches> = [(640, 330), (624, 144), (560, 15), (320, 15), (264, 72)]

// 41 Terrier Terrace has mailboxes at (120, 480), (216, 216) and (48, 168).
pub const terrace = "/?street=terrier&house=41"

// Going straight to those ends in a bite, and one corner on the way makes the walk safe.
pub const straight_walk: List<Inches> = [(120, 480), (216, 216), (48, 168)]
pub const short_walk: List<Inches> = [(216, 576), (120, 480), (216, 216), (48, 168)]

// A saved visit to 1 Mastiff Hill, with every roll used, every dog marked and a safe walk drawn.
// The seed chooses the rolls.
pub fn busiest_logbook(seed: Int = 1) -> Text {
  var rng = random.new(seed), book = Logbook {}
  var visit = Visit(Address { street: :mastiff, number: 1 })
  while visit.can_roll() {
    first = place(rng.below(720), rng.below(600))
    visit.roll(cart.aim(first, place(rng.below(720), rng.below(600))) else continue)
  }

  hidden = visit.address.lay_out()
  visit.redraw(Sketch { rings: hidden.dogs, stops: hidden.safe_route[1..] })
  book.write(visit)
  json.encode(book)
}

// Opening the page

// A window that's taller than it's wide is a phone's, whose touch screen makes the buttons larger.
pub fn open_game(
  address: Str = "/",
  browser: Str = "tab",
  width: Int = 1280,
  height: Int = 800,
) -> BrowserTab {
  tab = open_blank_tab(browser: browser)
  if width < height { tab.add_touch_screen() }
  tab.resize(width, height)
  tab.visit(address)
  tab.set_frame_rate(5)
  tab
}

pub fn open_with_walk(address: Str, clicks: [Inches]) -> BrowserTab {
  tab = open_game(address)
  draw_walk(tab, clicks)
  tab
}

pub fn adjusting(clicks: [Inches]) -> BrowserTab {
  tab = open_with_walk(terrace, clicks)
  tab.click("Adjust")
  tab
}

// The mouse, fingers and keys

pub fn yard() -> Text { css("#yard") }

pub fn point_to(tab: BrowserTab, to: Inches) { tab.point_at(yard(), F64(to.0), F64(to.1)) }

pub fn start_drag(tab: BrowserTab, from: Inches, to: Inches) {
  point_to(tab, from)
  tab.pointer_down()
  point_to(tab, to)
}

pub fn drag(tab: BrowserTab, from: Inches, to: Inches) {
  start_drag(tab, from, to)
  tab.pointer_up()
}

pub fn click_at(tab: BrowserTab, at: Inches) { drag(tab, at, at) }

pub fn click_each(tab: BrowserTab, clicks: [Inches]) {
  for at in clicks { click_at(tab, at) }
}

pub fn touch(tab: BrowserTab, at: Inches, finger: Int = 1) {
  tab.finger_down(yard(), F64(at.0), F64(at.1), finger: finger)
}

pub fn slide(tab: BrowserTab, to: Inches, finger: Int = 1) {
  tab.finger_move(yard(), F64(to.0), F64(to.1), finger: finger)
}

pub fn finger_drag(tab: BrowserTab, from: Inches, to: Inches) {
  touch(tab, from)
  slide(tab, to)
  tab.finger_up()
}

// Presses keys in the yard, as in "left left enter".
pub fn press_keys(tab: BrowserTab, keys: Str) {
  for key in keys.words() { tab.press_in(yard(), key) }
}

pub fn scroll_to_bottom(tab: BrowserTab) {
  tab.scroll_by(yard(), 0.0, 2000.0)
  wait(1s)
}

// Moves

pub fn roll_across(tab: BrowserTab, y: Int) {
  drag(tab, (100, y), (300, y))
  wait(1.2s)
}

pub fn draw_walk(tab: BrowserTab, clicks: [Inches]) {
  tab.click("Walk")
  click_each(tab, clicks)
}

// In the first yard, this gets to one mailbox, and then goes straight through the dog's circle.
pub fn draw_rash_walk(tab: BrowserTab) {
  tab.click("Walk")
  drag(tab, (200, 300), (264, 72))
  click_at(tab, (624, 144))
}

pub fn finish(tab: BrowserTab) {
  tab.click("Set off")
  tab.click("Skip to the end")
}

// Reading the page

pub fn attributes(tab: BrowserTab, selector: Str, names: [Str]) -> Text {
  names.map(name => tab.attribute(css(selector), name) else "none").join(" ")
}

pub fn ends(tab: BrowserTab, selector: Str) -> Text {
  attributes(tab, selector, ["x1", "y1", "x2", "y2"])
}

pub fn log_slot(index: Int) -> Text { css(".log li:nth-child({index + 1})") }

pub fn logged_barks(tab: BrowserTab) -> List<Text> { tab.texts(css(".log .rolled")) }

pub fn ring(tab: BrowserTab) -> Text {
  "{attributes(tab, ".ring", ["transform"])} {attributes(tab, ".ring .rim", ["r"])}"
}

pub fn walk(tab: BrowserTab) -> Text { attributes(tab, ".swath", ["points"]) }

// What `walk` reads for a walk from the gate by just these stops.
pub fn walk_by(stops: [Inches]) -> Text { "360,576" + stops.map(((x, y)) => " {x},{y}").join("") }

pub fn handles(tab: BrowserTab) -> List<Text> {
  List.filled_by(tab.count(css(".corner")), index => {
    attributes(tab, "#yard :nth-child({index + 1} of .corner)", ["cx", "cy"])
  })
}

pub fn shown_length(tab: BrowserTab) -> Text { tab.texts(css(".length b")).join(" and ") }

// The report's length and allowance.
pub fn reported_lengths(tab: BrowserTab) -> List<Text> { tab.texts(css(".lengths dd")) }

// This takes the speaker's place, and remembers what was played.
pub shared type Ear { pub tones: List<Tone> = [] }

pub Ear is Speaker {
  fn play(edit self, tone: Tone) { @tones.push(tone) }
}
