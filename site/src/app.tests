import test_tabs { css, open_tab, wait }

import ./steps {
  FakeSpeaker, NoWorker, all_stored, belongings, keep, keep_egg, open_with_hatchlings,
  raise_wild_egg,
}

with test_tabs, Speaker = FakeSpeaker {}, Timekeeper = NoWorker {}

test "the README's first creature grows as it says" {
  tab = open_tab("/")
  expect steps.outlook(tab).starts_with("Heading for Harbor Ballad")
  for _ in 0..11 { tab.press("s") }
  expect tab.texts(css(".sensitive .lamp, .sensitive .scribble b")) == ["Hold me", "Crest"]
  tab.click("Hold Crest")
  for _ in 0..4 { tab.press("s") }
  expect steps.beat(tab) == "15"
  expect steps.outlook(tab) == "Let go now for Rainy Waltz, a phrase of 9 beats"
  for label in ["Hold Crest", "Play"] { tab.click(label) }
  wait(12s)
  expect tab.has_text(css(".advice"), "Adult, since beat 37 ")
  for label in ["Keep in the nest", "Feed Miki", "Sing, Miki"] { tab.click(label) }
  expect tab.texts(css(".singing h2, .singing .song b")) == ["Miki", "Rainy Waltz"]
}

test "the desk, the nest and the crossing fit a phone and a tablet" {
  tab = open_tab("/")
  tab.resize(each(360, 820), 800)
  expect not tab.overflows_horizontally(css("html"))
  keep(tab)
  keep_egg(tab, "Zubo")
  expect not tab.overflows_horizontally(css("html"))
  tab.click("Cross two creatures")
  expect not tab.overflows_horizontally(css("dialog"))
}

test "the stage fits any screen, with a long name, and its bars stay still under the finger" {
  set_time_limit(2m)
  tab = steps.open_with_three_creatures()
  tab.resize(each(360, 820, 1280), 800)
  steps.make_piece(tab, "Lullaby".repeat(30))
  steps.add_row(tab, "Miki", [1])
  steps.add_row(tab, "Jumble", [1])
  before = tab.bounding_box("Jumble, bar 1").y - tab.bounding_box(css(".top")).y
  tab.type("Tempo", "50")
  tab.click("Play")
  expect tab.bounding_box("Jumble, bar 1").y - tab.bounding_box(css(".top")).y == before
  tab.click("Miki, bar 32")
  expect tab.is_visible("Shorten its part, or raise the tempo.")
  expect tab.bounding_box("Jumble, bar 1").y - tab.bounding_box(css(".top")).y == before
  expect not tab.overflows_horizontally(css("html"))
  expect tab.bounding_boxes(css(".cell, .voice")).all(box => min(box.width, box.height) >= 24.0)
}

test "Loop is a switch beside Play, and the buttons stay on one line of a touch screen" {
  tab = test_tabs.open_blank_tab()
  tab.add_touch_screen()
  tab.visit("/")
  tab.resize(each(360, 768), 800)
  steps.make_piece(tab, "Lullaby")
  tab.tap(css(".loop"))
  expect tab.is_checked(test_tabs.role(:switch, "Loop"))
  (play, switch) = (tab.bounding_box("Play"), tab.bounding_box(css(".loop")))
  expect switch.y == play.y and tab.bounding_box("Download as sound").y == play.y
  expect min(switch.width, switch.height) >= 24.0 and not tab.overflows_horizontally(css("html"))
}

test "the faders stay under the finger as the page's words change" {
  tab = open_tab("/")
  tab.resize(each(360, 1280), 800)
  before = tab.bounding_box(css(".strips")).y - tab.bounding_box(css("h1")).y
  tab.click("Hold Wings")
  expect tab.bounding_box(css(".strips")).y - tab.bounding_box(css("h1")).y == before
}

test "a saved nest that's damaged is reported, and set aside" {
  tab = open_tab("/")
  tab.store(:unsent, "nest", `{"eggs":[]}`)
  tab.reload()
  expect tab.is_visible("Your saved nest couldn't be read, so this is a new one.")
  keep(tab)
  expect tab.count(css(".alert")) == 0 and tab.stored(:unsent, "nest.unread") == `{"eggs":[]}`
}

test "a saved nest whose ids would mix up two creatures is reported, and set aside" {
  tab = open_with_hatchlings(["Miki", "Zubo"])
  (sound, damaged) = each((`"id":2`, `"id":1`), (`"next_id":3`, `"next_id":2`))
  saved = (tab.stored(:unsent, "nest") else "").replace(sound, damaged)
  tab.store(:unsent, "nest", saved)
  tab.reload()
  expect tab.is_visible("Your saved nest couldn't be read, so this is a new one.")
  keep(tab)
  expect tab.texts(css(".perch h2")) == ["Miki"] and tab.stored(:unsent, "nest.unread") == saved
}

test "whichever save is damaged, the page says so or has lost nothing" {
  tab = open_tab("/")
  raise_wild_egg(tab)
  steps.step(tab, 1)
  owned = belongings(tab)
  expect owned.has("Nest (1)") and not all_stored(tab).is_empty()
  for save in all_stored(tab) {
    tab.store(save.area, save.name, save.text.first_bytes(save.text.size / 2))
    tab.reload()
    is_reported = tab.count(css(".alert")) == 1
    expect (save.name, is_reported) == (save.name, belongings(tab) != owned)
    tab.store(save.area, save.name, save.text)
  }
}

test "a full disk doesn't stop the game" {
  tab = open_tab("/")
  tab.set_storage_full(true)
  keep(tab)
  tab.click("Feed Miki")
  tab.click("Sing, Miki")
  wait(2s)
  expect steps.meters(tab) == "64% 38%"
}

test "nothing that's pressed at random breaks the page" {
  set_time_limit(3m)
  tab = open_with_hatchlings(["Miki", "Jumble"])
  tab.click(each("Desk", "Cross two creatures"))
  tab.run_random_steps(60)
}

test "nothing that's pressed at random breaks the stage, during a performance" {
  set_time_limit(3m)
  tab = steps.open_with_three_creatures()
  steps.make_piece(tab, "Lullaby")
  steps.add_row(tab, "Miki", [1, 2, 9])
  tab.click("Play")
  tab.run_random_steps(60)
}
