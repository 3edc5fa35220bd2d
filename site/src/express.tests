// The Express stamp, and the headlines that go with four stamps.
import json
import test_tabs { BrowserTab, css, wait }
import ./player {
  Inches, draw_walk, finish, open_game, open_with_walk, reported_lengths, short_walk, shown_length,
  terrace,
}
import ./rules/logbook { Entry, Logbook }
import ./rules/samples { dog_at, line }
import ./rules/sketch { Sketch }
import ./rules/street { Address }

with test_tabs

// At 41 Terrier Terrace, whose allowance is 66 ft 4 in.
const long_walk: List<Inches> = [
  (360, 600), (0, 600), (0, 480), (120, 480), (0, 480), (0, 168), (48, 168), (216, 216),
]

// The headline, and then the stamps.
fn verdict(tab: BrowserTab) -> List<Text> { tab.texts(css(".report h3, .stamp.earned")) }

fn best_on_terrace(tab: BrowserTab) -> Text {
  tab.click("Streets")
  tab.texts(css("dialog li p span"))[2]
}

test "a short walk earns Express, with no rolls or rings" {
  set_time_limit(120s)
  tab = open_with_walk(terrace, short_walk)
  expect shown_length(tab) == "61 ft 4 in"
  finish(tab)
  expect verdict(tab) == ["The mail got through!", "Walked unbitten", "Express"]
}

test "a walk that's just as long as the allowance earns Express, and one an inch longer doesn't" {
  set_time_limit(120s)
  (x, length, is_express) = each((108, "66 ft 4 in", true), (109, "66 ft 5 in", false))
  tab = open_with_walk(terrace, short_walk + [(x, 168)])
  expect shown_length(tab) == length
  finish(tab)
  expect verdict(tab).has("Walked unbitten") and verdict(tab).has("Express") == is_express
  expect reported_lengths(tab) == [length, "66 ft 4 in"]
}

// Walks at 41 Terrier Terrace, with every dog ringed after this many rolls.
fn finish_survey(rolls: Size, clicks: [Inches]) -> BrowserTab {
  entry = Entry {
    address: Address { street: :terrier, number: 41 },
    lines: List.filled_by(rolls, i => line(0, 20 * i, 720, 20 * i)),
    sketch: Sketch { rings: [dog_at(279, 454, 89), dog_at(351, 127, 128), dog_at(618, 67, 90)] },
    has_set_off: false,
  }

  tab = open_game(terrace)
  tab.store(:local, "logbook", json.encode(Logbook { entries: [entry] }))
  draw_walk(tab, clicks)
  finish(tab)
  tab
}

test "all four stamps make a special delivery" {
  set_time_limit(120s)
  tab = finish_survey(26, short_walk)
  expect verdict(tab)
    == ["Special delivery!", "Walked unbitten", "Every dog located", "Both, within par", "Express"]
  expect best_on_terrace(tab) == "4 of 4 stamps"
}

test "three stamps aren't first class if one of them is Express" {
  set_time_limit(120s)
  expect verdict(finish_survey(27, short_walk))
    == ["The mail got through!", "Walked unbitten", "Every dog located", "Express"]
}

test "the other three stamps are first class, however long the walk" {
  set_time_limit(120s)
  tab = finish_survey(26, long_walk)
  expect reported_lengths(tab) == ["106 ft 7 in", "66 ft 4 in"]
  expect verdict(tab)
    == ["First class!", "Walked unbitten", "Every dog located", "Both, within par"]
}

test "the safe route earns Express, even where its steps aside add more than five feet" {
  set_time_limit(120s)
  corners = [(480, 432), (480, 240), (456, 240), (72, 96), (48, 96)]
  tab = open_with_walk("/?street=puppy&house=173", corners)
  finish(tab)
  expect reported_lengths(tab) == ["77 ft 9 in", "82 ft 9 in"] and verdict(tab).has("Express")
}

// The short walk, finished, in the text that was saved when there were three stamps.
const old_save = `{"entries":[{"address":{"street":"terrier","number":41},"lines":[],`
  + `"sketch":{"rings":[],`
  + `"stops":[{"x":216,"y":576},{"x":120,"y":480},{"x":216,"y":216},{"x":48,"y":168}]},`
  + `"has_set_off":true}],"best":{"terrier":1}}`

test "a visit that was finished before there was Express is judged for it, and its best stays" {
  tab = open_game(terrace)
  tab.store(:local, "logbook", old_save)
  if each(false, true) { tab.reload() }
  expect verdict(tab) == ["The mail got through!", "Walked unbitten", "Express"]
  expect best_on_terrace(tab) == "1 of 4 stamps"
  expect tab.stored(:local, "logbook") == old_save
}

test "the four stamps fit side by side with all their words, before the walk and after it" {
  set_time_limit(120s)
  tab = open_game(terrace)
  if each(false, true) { tab.store(:local, "logbook", old_save) }
  for width in [320, 360, 390, 1280] {
    tab.resize(width, 800)
    wait(2s)
    (panel, prints) = (tab.bounding_box(css("aside")), tab.bounding_boxes(css(".print")))
    expect prints.size == 4 and not tab.overflows_horizontally(css("html, .print"))
    expect panel.x < prints[0].x and prints[3].x + prints[3].width < panel.x + panel.width
    for i in 1..4 {
      expect prints[i - 1].x + prints[i - 1].width < prints[i].x
      expect (prints[i].y - prints[0].y).abs() < 3.0
    }
  }
}
