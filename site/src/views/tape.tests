import test_tabs { BrowserTab, css, open_tab }

import ../rules/samples { epic, plain_mixes }
import ../sound/speaker { Speaker }
import ../state/metronome { Timekeeper }
import ../steps { FakeSpeaker, NoWorker, beat, levels, open_egg, step }

with test_tabs, Speaker = FakeSpeaker {}, Timekeeper = NoWorker {}

fn has_moment(tab: BrowserTab, at: Int, gene: Int) -> Bool {
  tab.count(css("rect.moment[x='{at}'][y='{gene * 9 + 1}']")) == 1
}

test "the tape draws each gene's own levels, ahead of the playhead too" {
  tab = open_tab("/")
  feet = tab.attribute(css(".tape .lane:nth-of-type(2)"), "d") else ""
  expect feet.starts_with("M0 18V18h1V18h1V18h1V18h1V18h1V17h1V16h1V15h1")
  expect feet.count("h1") == 64
}

test "the bracket is over the 32 beats that repeat, from beat 11" {
  style = open_tab("/").attribute(css(".bracket"), "style") else ""
  expect style.contains("left: 17.1875%") and style.contains("width: 50%")
}

test "the sensitive moments are marked where they fall" {
  tab = open_tab("/")
  expect tab.count(css("rect.moment")) == 29
  expect [10, 11, 15, 16].map(at => has_moment(tab, at, 6)) == [false, true, true, false]
}

test "the playhead can be moved, and a touch is marked on the beat that it set" {
  tab = open_tab("/")
  tab.type("Playhead", "17")
  expect beat(tab) == "17" and levels(tab) == "7 7 1 3 3 7 5 4"
  expect tab.attribute(css(".playhead"), "x") == "17"
  tab.click("Hold Wings")
  step(tab, 1)
  expect tab.count(css("rect.touch")) == 1
  expect tab.count(css("rect.touch[x='18'][y='31']")) == 1
}

test "an adult's playhead goes back to the start of its song" {
  tab = open_tab("/")
  tab.type("Playhead", "43")
  step(tab, 1)
  expect beat(tab) == "12" and tab.attribute(css(".playhead"), "x") == "12"
}

test "the tape draws all of a long growth, in every lane" {
  tab = open_egg(epic, [])
  grown = plain_mixes(epic, [], 383)
  for gene in 0..gene_count {
    floor = (gene + 1) * 9
    outline = grown.map(mix => "V{floor - mix[gene]}h1").join("")
    expect tab.attribute(css(".tape .lane:nth-of-type({gene + 1})"), "d")
      == "M0 {floor}{outline}V{floor}z"
  }
}
