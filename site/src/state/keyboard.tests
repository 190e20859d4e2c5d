import test_tabs { css, open_tab, wait }

import ../sound/speaker { Speaker }
import ../steps { FakeSpeaker, NoWorker, beat, levels }
import ./metronome { Timekeeper }

with test_tabs, Speaker = FakeSpeaker {}, Timekeeper = NoWorker {}

test "a digit holds its fader for as long as it's down, however it repeats" {
  tab = open_tab("/")
  for _ in 0..2 { tab.press("s") }
  tab.key_down("1")
  tab.press("s")
  tab.press("s")
  tab.key_repeat("1")
  tab.key_up("1")
  expect levels(tab) == "2 0 0 4 4 0 0 2"
  tab.press("s")
  expect levels(tab) == "3 1 0 5 5 0 0 3"
}

test "the keys run the desk, but not from the nest" {
  tab = open_tab("/")
  tab.press("p")
  tab.press("9")
  tab.press("3")
  wait(1200ms)
  tab.press("p")
  expect beat(tab) == "3" and tab.count(css("rect.touch")) == 1
  tab.press("r")
  expect beat(tab) == "0" and tab.count(css("rect.touch")) == 1
  tab.press("e")
  tab.click("Nest (0)")
  tab.press("s")
  tab.press("1")
  tab.click("Desk")
  expect beat(tab) == "0" and tab.count(css("rect.touch, .held")) == 0
}

test "a key that's down when the help opens doesn't stay held" {
  tab = open_tab("/")
  tab.key_down("4")
  tab.press("s")
  expect tab.count(css(".held")) == 1
  tab.press("?")
  expect tab.has_text(css("dialog"), "Play or pause")
  tab.click("Close")
  expect tab.count(css(".held, dialog")) == 0
}

test "a ? that's typed with AltGr opens the help too" {
  tab = open_tab("/")
  tab.press("ctrl+alt+?")
  expect tab.has_text(css("dialog"), "Play or pause") and tab.count(css(".held")) == 0
}

test "a key that's down when the window is left doesn't stay held, but a latch does" {
  tab = open_tab("/")
  tab.click("Hold Ears")
  tab.key_down("4")
  tab.press("s")
  expect tab.texts(css(".held .scribble b")) == ["Wings", "Ears"]
  tab.hide()
  tab.show()
  expect tab.texts(css(".held .scribble b")) == ["Ears"]
}

test "a slow press of P leaves the desk playing" {
  tab = open_tab("/")
  tab.key_down("p")
  tab.key_repeat("p")
  tab.key_up("p")
  expect tab.is_visible("Pause")
}

test "only stepping happens again while its key is held" {
  command = at_the_desk[each(0..at_the_desk.size)]
  tab = open_tab("/")
  steps.tip_first_egg(tab)
  tab.key_down(command.keys)
  pressed = tab.screen()
  tab.key_repeat(command.keys)
  expect (tab.screen() != pressed) == (command.id == :step)
}

test "on the stage, the keys run the piece and leave the desk alone" {
  tab = steps.open_with_three_creatures()
  steps.make_piece(tab, "Lullaby")
  tab.press("p")
  steps.add_row(tab, "Miki", [1])
  expect tab.is_visible("Play")
  tab.key_down("p")
  tab.key_repeat("p")
  tab.key_up("p")
  wait(1200ms)
  for key in ["s", "e", "1", "p"] { tab.press(key) }
  expect beat(tab) == "4" and tab.is_visible("Play")
  tab.press("r")
  expect beat(tab) == "1"
  tab.press("?")
  expect tab.has_text(css("dialog"), "Play or stop the piece")
  tab.click("Close")
  tab.click("Desk")
  expect beat(tab) == "30"
}

test "L switches Loop on the stage, but not in another room or while a name is typed" {
  tab = open_tab("/")
  steps.make_piece(tab, "")
  for key in ["L", "u", "l"] { tab.press_in("Name of the piece", key) }
  expect not tab.is_checked("Loop")
  for room in ["Desk", "Nest (0)"] {
    tab.click(room)
    tab.press("l")
    tab.click("Stage")
    expect not tab.is_checked("Loop")
  }

  tab.key_down("l")
  tab.key_repeat("l")
  tab.key_up("l")
  expect tab.is_checked("Loop")
  tab.press("l")
  expect not tab.is_checked("Loop")

  // The keys still work while the switch has the focus.
  tab.click("Loop")
  tab.press_in("Loop", "l")
  expect not tab.is_checked("Loop")
  tab.press("?")
  expect tab.has_text(css("dialog"), "Switch Loop on or off")
}

test "a singer can be picked by typing its name, which runs no shortcut" {
  tab = steps.open_with_three_creatures()
  steps.make_piece(tab, "Lullaby")
  tab.press_in("Add a singer", "enter")
  for key in ["end", "m", "enter"] { tab.press(key) }
  expect steps.rows(tab) == ["Miki"] and Speaker.set_volume.calls.is_empty()
}
