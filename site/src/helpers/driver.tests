// Steps that several of the page's tests take.
import json
import test_tabs { BrowserTab, becomes_true, css, open_tab, wait }
import ../rules/logbook { Logbook }
import ./sight { Sight, canvas_of }

pub fn open_page() -> BrowserTab {
  tab = open_tab("/")
  tab.set_frame_rate(4)
  wait(1500ms)
  tab
}

pub fn open_page_with(logbook: Logbook) -> BrowserTab {
  tab = open_page()
  tab.store(:local, "logbook", json.encode(logbook))
  tab
}

// The rows in the report's list of games.
pub fn listed_games(tab: BrowserTab) -> List<Text> {
  tab.texts(css(".history td")).chunks(3).list().map(row => row.join(" | "))
}

pub fn prompt(tab: BrowserTab) -> Text { tab.texts(css(".prompt h2")).join("") }

pub fn heading(tab: BrowserTab) -> Text { tab.texts(css("h1")).join("") }

// The heading, the tally with its look, and where each gate stands.
pub fn round_shown(tab: BrowserTab) -> List<Text> {
  tab.texts(css("h1, .tally dd")) + ["North", "East", "South", "West"].map(gate => {
    style = tab.attribute("{gate} gate", "style") else panic("That gate is nowhere.")
    style.split(';').list().map(part => "{part.trim()}").sorted().join(" ")
  })
}

pub fn wait_for_maze(tab: BrowserTab) {
  expect becomes_true(3s, () => tab.attribute(css("canvas"), "aria-label") == "A corn maze")
}

// Waits for the corn to spring up, and reads the maze off the canvas.
pub fn look(tab: BrowserTab) -> Sight {
  wait_for_maze(tab)
  wait(250ms)
  canvas_of(tab).read()
}

pub fn wait_for_mist(tab: BrowserTab) {
  expect becomes_true(9s, () => prompt(tab) == "Which gate?")
}

// Times the coming look, and ends with the mist down.
pub fn expect_look_as_promised(tab: BrowserTab) {
  tab.set_frame_rate(20)
  promised =
    tab.texts(css(".tally dd"))[2].strip_suffix(" s")?.to_float() else panic("There's no time.")
  wait_for_maze(tab)
  var stood = 0.0
  while prompt(tab) != "Which gate?" {
    wait(50ms)
    stood += 0.05
  }

  expect stood.is_near(promised, 0.1)
}

pub fn wait_for_verdict(tab: BrowserTab) {
  expect becomes_true(4s, () => tab.is_visible(css(".gate.right, .gate.wrong")))
}

pub fn answer(tab: BrowserTab, gate: Str) {
  wait_for_mist(tab)
  tab.click("{gate} gate")
  wait_for_verdict(tab)
}

pub fn choices(tab: BrowserTab) -> List<Text> { tab.texts(css(".actions button")) }

pub fn score(tab: BrowserTab) -> Text { tab.texts(css(".score dd"))[0] }

pub fn who(tab: BrowserTab) -> Text { tab.texts(css(".who strong")).join("") }

// These start and end on the first screen.

pub fn add_player(tab: BrowserTab, name: Str) {
  tab.click("Players")
  tab.type("New player's name", name)
  tab.click("Add player")
}

pub fn rename_player(tab: BrowserTab, from: Str, to: Str) {
  tab.click("Players")
  tab.click("Rename {from}")
  tab.type("New name for {from}", to)
  tab.click("Save name")
  tab.click("Close")
}

pub fn switch_to(tab: BrowserTab, name: Str) {
  tab.click("Players")
  tab.click("Play as {name}")
}

pub fn forget_player(tab: BrowserTab, name: Str) {
  tab.click("Players")
  tab.click("Forget {name}")
  tab.click("Forget them")
  if tab.is_visible("Close") { tab.click("Close") }
}

pub fn player_names(tab: BrowserTab) -> List<Text> {
  tab.click("Players")
  names = tab.texts(css(".players .name"))
  tab.click("Close")
  names
}

pub fn all_stored(tab: BrowserTab) -> List<(Text, Text?)> {
  tab.stored_keys(:local).map(key => (key, tab.stored(:local, key)))
}
