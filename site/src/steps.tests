// Steps and questions that the page tests share.
import test_tabs { BrowserTab, css }

// The eight faders' levels, as in "1 0 1 1 1 0 0 0".
pub fn levels(tab: BrowserTab) -> Text { tab.texts(css(".cap")).join(" ") }

pub fn beat(tab: BrowserTab) -> Text { tab.texts(css(".counter b")).join(" ") }

pub fn step(tab: BrowserTab, beats: Int) {
  for _ in 0..beats { tab.click("Step one beat") }
}

pub fn fader(label: Str) -> Text { css(".fader[aria-label={label}]") }
