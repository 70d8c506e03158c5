// Games that were saved by an early version of the page, whose mazes were grown another way.
import test_tabs { BrowserTab, css, wait }
import ./helpers/driver { answer, expect_look_as_promised, heading, listed_kinds, look }
import ./helpers/opening { open_save }
import ./helpers/sight { canvas_of }
import ./helpers/stored { early_logbook }

with test_tabs

test "an early game's report has the figures that the early page gave it" {
  tab = open_save(early_logbook)
  expect tab.count(css(".notice")) == 0
  tab.click("See your last report")
  expect heading(tab) == "Your eye travels 12.3 paces a second"
  expect tab.has_text(css(".lead"), "22 paces, 8 bends and 2 forks, you need about 1.78 s")
  expect tab.texts(css(".score dd")) == ["27 of 32", "16", "1.18 s"]
  expect tab.texts(css(".cost strong")) == ["+45 ms", "+48 ms", "+82 ms"]
  expect tab.texts(css(".cost small")) == ["11 to 76 ms", "1 to 127 ms", "2 to 216 ms"]
  expect tab.texts(css(".picks dd")) == ["7", "6", "10", "9"]
  expect listed_kinds(tab) == [
    "16 | 5 | 0 | 1.50 s | 4 of 4",
    "16 | 5 | 4 | 1.97 s | 4 of 4",
    "16 | 11 | 0 | 1.86 s | 4 of 4",
    "16 | 11 | 4 | 2.63 s | 4 of 4",
    "28 | 5 | 0 | 1.74 s | 2 of 4",
    "28 | 5 | 4 | 2.60 s | 4 of 4",
    "28 | 11 | 0 | 2.46 s | 3 of 4",
    "28 | 11 | 4 | 3.26 s | 2 of 4",
  ]

  expect tab.texts(css(".caption p")) == [
    "Maze 13 had 28 paces, 11 bends and 4 forks. After 3.33 s you picked west, which was a dead end.",
  ]
}

fn says_it_cant_replay(tab: BrowserTab) -> Bool {
  tab.is_visible("This maze can't be shown") and tab.count(css("canvas, .gate, .crosses")) == 0
}

test "each replay of an early game says that it can't be shown, and no other maze shows" {
  tab = open_save(early_logbook)
  tab.click("See your last report")
  for _ in 0..32 {
    expect says_it_cant_replay(tab)
    tab.click("Later maze")
  }

  tab.click("Home")
  wait(1500ms)
  expect canvas_of(tab).read().connected_gates().size == 1
}

test "after the field has been taken away and put back, a look lasts as long as it should" {
  set_time_limit(120s)
  tab = open_save(early_logbook)
  tab.click("See your last report")
  tab.click("Home")
  tab.click("Go on from maze 11")
  expect_look_as_promised(tab)
}

test "an early game can be finished, and its new mazes can be replayed" {
  set_time_limit(300s)
  tab = open_save(early_logbook)
  tab.click("Go on from maze 11")
  var summaries = List<Text>()
  for _ in 11..32 {
    summary = look(tab).summary()
    answer(tab, "North")
    expect tab.texts(css(".prompt p")) == ["The route had {summary}."]
    summaries.push(summary)
    tab.press("space")
  }

  sight = look(tab)
  answer(tab, sight.wrong_gate())
  tab.click("See your report")
  expect tab.has_text(css(".picks"), "was right 8 times") and tab.count(css(".kinds tbody tr")) == 8

  tab.reload()
  tab.click("See your last report")
  for i, summary in summaries {
    tab.click(css(".looks button:nth-child({11 + i})"))
    expect tab.has_text(css(".caption p"), "Maze {11 + i} had {summary}.")
  }

  for maze in [10, 11, 1] {
    tab.click(css(".looks button:nth-child({maze})"))
    expect says_it_cant_replay(tab) == (maze <= 10)
  }

  tab.click("Earlier maze")
  wait(3s)
  expect canvas_of(tab).wet_spots().sorted() == sight.paces_from(sight.wrong_gate()).keys().sorted()
}
