import test_tabs { BrowserTab, css, open_tab, wait }

import ../rules/growth
import ../rules/samples
import ../sound/speaker { Speaker }
import ../steps { FakeSpeaker, NoWorker, outlook, tip_first_egg }
import ./metronome { Timekeeper }

with test_tabs, Timekeeper = NoWorker {}

test "a link plays the same growth, touches and all, in a friend's browser" {
  tab = open_tab("/")
  tip_first_egg(tab)
  tab.click("Copy a link")
  (_, some(query)) = (tab.copied() else "").cut('?') else panic("no link was copied")
  friend = open_tab("/?{query}", browser: "friend")
  expect friend.is_visible("Press Play to hear its recorded touches.")
  expect friend.count(css(".tray button")) == 3 and not friend.address().contains("egg")
  friend.click("Play")
  expect friend.is_visible("Replaying its touches. Hold a fader to record over them.")
  wait(20s)
  expect friend.is_visible("Adult, since beat 37 repeated beat 28. Rewind to try again.")
}

test "a new egg in a link joins the tray" {
  tab = open_tab("/?egg={link.write(growth.grow(samples.chase(), []))}")
  expect tab.count(css(".tray button")) == 4 and tab.is_visible("A gift from a link")
  expect tab.has_text(css(".outlook"), "a phrase of 4 beats")
}

test "a damaged link says so, and leaves the desk working" {
  tab = open_tab("/?egg=AAAA")
  expect tab.is_visible("That link is damaged, so its egg couldn't be read.")
  expect tab.texts(css(".incubator h2")) == ["Miki"]
}

// The egg's text in a link to what's on the desk.
fn copied_egg(tab: BrowserTab) -> Text {
  tab.click("Copy a link")
  (tab.copied() else "").cut_text("?egg=").1 else panic("no link was copied")
}

test "a cut link is refused, and leaves the desk and the tray alone" with Speaker = FakeSpeaker {} {
  tab = open_tab("/")
  tip_first_egg(tab)
  whole = copied_egg(tab)
  friend = open_tab("/?egg={whole[..whole.size - each(3, 5, 8, 11)]}", browser: "friend")
  expect outlook(friend) == "Heading for Harbor Ballad, a phrase of 32 beats"
  expect friend.is_visible("That link is damaged, so its egg couldn't be read.")
  expect friend.count(css("rect.touch")) == 0 and friend.count(css(".tray button")) == 3
}

test "a cut link to a new egg that has no touches is refused, and adds nothing to the tray" {
  whole = copied_egg(steps.open_egg(samples.bora(), []))
  friend = open_tab("/?egg={whole[..each(1, 2, 10, 96, whole.size - 1)]}", browser: "friend")
  expect friend.is_visible("That link is damaged, so its egg couldn't be read.")
  expect friend.texts(css(".tray button")) == ["Miki", "Jumble", "Zubo"]
  expect friend.texts(css(".incubator h2")) == ["Miki"]
}

test "an older link opens as it did" {
  tab = open_tab("/?egg={samples.older_link}")
  expect tab.texts(css(".incubator h2")) == ["Miki"]
  expect outlook(tab) == "Heading for Rainy Waltz, a phrase of 9 beats"
}

test "two links that open at one moment both reach the tray" {
  tab = steps.open_egg(samples.bora(), [])

  // The other tab began from the nest as it was, and its save lands last.
  other = open_tab("/?egg={link.write(growth.grow(samples.chase(), []))}", browser: "unaware")
  tab.store(:unsent, "nest", other.stored(:unsent, "nest"))
  wait(1s)
  tab.reload()
  expect tab.texts(css(".tray button")) == ["Bora"] + other.texts(css(".tray button"))
}

test "a link's egg that's discarded stays so, however soon that is and in whichever tab" {
  tab = steps.open_egg(samples.bora(), [])
  wait(each(0s, 150ms, 10s))
  discarder = if each(false, true) { open_tab("/") } else { tab }
  discarder.click("Discard this egg")
  discarder.click("Discard")
  wait(10s)
  tab.reload()
  expect tab.texts(css(".tray button")) == ["Miki", "Jumble", "Zubo"]
}
