import test_tabs { BrowserTab, css, open_blank_tab }
import ./player {
  attributes, click_at, drag, draw_rash_walk, finish, logged_barks, open_game, press_keys,
  roll_across,
}

with test_tabs

test "rolls and rings are still there after a reload" {
  tab = open_game()
  roll_across(tab, 200)
  tab.click("Mark")
  drag(tab, (200, 300), (300, 300))
  drag(tab, (300, 300), (350, 300))
  tab.click("Undo")
  tab.reload()
  expect logged_barks(tab) == ["1"] and tab.attribute(css(".ring .rim"), "r") == "100"
}

test "a reload in the middle of a walk is no escape from the dog" {
  tab = open_game()
  draw_rash_walk(tab)
  tab.click("Set off")
  tab.reload()
  expect tab.is_visible("Biscuit got you!")
}

test "two tabs in one yard share its rolls" {
  set_time_limit(120s)
  (first, second) = (open_game(), open_game())
  drag(first, (100, 200), (300, 200))
  roll_across(second, 500)
  roll_across(first, 100)
  expect logged_barks(first) == ["1", "0", "1"] and logged_barks(second) == ["1", "0", "1"]
}

test "the game goes on if the browser can't save, or has saved nonsense" {
  tab = open_game()
  tab.store(:local, "logbook", `{"entries": 7}`)
  tab.reload()
  tab.set_storage_full(true)
  roll_across(tab, 200)
  roll_across(tab, 400)
  expect logged_barks(tab) == ["1", "0"]
}

test "rolls that can't be saved aren't replaced by the last ones that were" {
  tab = open_game()
  roll_across(tab, 200)
  tab.set_storage_full(true)
  roll_across(tab, 400)
  roll_across(tab, 100)
  expect logged_barks(tab) == ["1", "0", "1"]
}

type Progress = untouched | half_done | finished

test "nothing is saved by a key or a click that leaves the visit as it was" {
  set_time_limit(120s)
  tab = open_game()
  progress = each(Progress.untouched, :half_done, :finished)
  if progress != :untouched { draw_rash_walk(tab) }
  if progress == :finished { finish(tab) }

  // With a later yard in the logbook, even saving the same visit again would change the order.
  tab.visit("/?street=puppy&house=4")
  roll_across(tab, 200)
  tab.visit("/?street=puppy&house=3")
  before = tab.stored(:local, "logbook")

  for key in ["2", "3", "1", "left", "escape", "ctrl+z", "ctrl+shift+z"] {
    press_keys(tab, key)
    if progress == :finished { click_at(tab, (100, 100)) }
    expect tab.stored(:local, "logbook") == before
  }
}

// A finished visit to 6 Beagle Row, in the text that the first release saves.
const old_save = `{"entries":[{"address":{"street":"beagle","number":6},`
  + `"lines":[{"from":{"x":0,"y":310},"to":{"x":720,"y":310}},`
  + `{"from":{"x":0,"y":311},"to":{"x":720,"y":311}},`
  + `{"from":{"x":290,"y":0},"to":{"x":290,"y":600}}],`
  + `"sketch":{"rings":[{"stake":{"x":200,"y":450},"rope":100}],`
  + `"stops":[{"x":288,"y":264},{"x":72,"y":240},{"x":48,"y":408},{"x":576,"y":96}]},`
  + `"has_set_off":true}],"best":{"beagle":0}}`

fn patches(tab: BrowserTab) -> List<Text> {
  List.filled_by(tab.count(css(".patch")), index => {
    attributes(tab, ".patch:nth-of-type({index + 1})", ["cx", "cy", "r"])
  })
}

type Arrival = by_link | by_coming_back | by_reload | from_another_tab

test "an old save meets the same dogs, however the page comes by it" {
  tab = open_blank_tab()
  arrival = each(Arrival.by_link, :by_coming_back, :by_reload, :from_another_tab)
  if arrival is :by_reload | :from_another_tab { tab.visit("/?street=beagle&house=6") }
  tab.store(:local, "logbook", old_save)
  match arrival {
    :by_link => tab.visit("/?street=beagle&house=6")
    :by_coming_back => tab.visit("/")
    :by_reload => tab.reload()
    :from_another_tab => {}
  }

  expect patches(tab) == ["196 450 106", "420 176 134"]
  expect tab.is_visible("2 of 3 letters delivered. 3 rolls, par 18.")
  expect tab.texts(css(".dogs .badge")) == ["Located", "Missed"]
  tab.click("My rolls")
  expect tab.texts(css(".count")) == ["1", "0", "2"]
}
