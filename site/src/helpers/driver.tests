// Steps to take on the page, and ways to read what it shows.
import test_tabs { BrowserTab, becomes_true, css, wait }
import ./sight { Sight, canvas_of }

pub const gate_names: List<Text> = ["North", "East", "South", "West"]

// The rows in the report's list of games.
pub fn listed_games(tab: BrowserTab) -> List<Text> {
  tab.texts(css(".history td")).chunks(3).list().map(row => row.join(" | "))
}

pub fn game_names(tab: BrowserTab) -> List<Text> { tab.texts(css(".history .row-link")) }

// The rows in its table of kinds.
pub fn listed_kinds(tab: BrowserTab) -> List<Text> {
  tab.texts(css(".kinds td")).chunks(5).list().map(row => row.join(" | "))
}

pub fn prompt(tab: BrowserTab) -> Text { tab.texts(css(".prompt h2")).join("") }

pub fn heading(tab: BrowserTab) -> Text { tab.texts(css("h1")).join("") }

pub fn opened_gate(tab: BrowserTab) -> Text? { tab.attribute(css(".gate.opened"), "aria-label") }

// The figures beside a game's maze, as they're written.
pub data Tally { right: Text, in_a_row: Text, look: Text }

pub fn tally(tab: BrowserTab) -> Tally {
  [right, in_a_row, look_time] = tab.texts(css(".tally dd")) else panic("No game is showing.")
  Tally { right, in_a_row, look: look_time }
}

pub fn Tally.look_in_seconds(self) -> F64 {
  @look.strip_suffix(" s")?.to_float() else panic("There's no time.")
}

// `gates` says where each one stands, which tells one maze from another under the mist.
pub data RoundShown { heading: Text, tally: Tally, gates: List<Text> }

pub fn round_shown(tab: BrowserTab) -> RoundShown {
  gates = gate_names.map(gate => {
    style = tab.attribute("{gate} gate", "style") else panic("That gate is nowhere.")
    style.split(';').list().map(part => "{part.trim()}").sorted().join(" ")
  })

  RoundShown { heading: heading(tab), tally: tally(tab), gates }
}

pub fn wait_for_maze(tab: BrowserTab) {
  expect becomes_true(3s, () => tab.attribute(css("canvas"), "aria-label") == "A corn maze")
}

// Waits for the corn to spring up, and reads the maze off the canvas.
pub fn look(tab: BrowserTab) -> Sight {
  wait_for_maze(tab)
  wait(250ms)
  canvas_of(tab).read()
}

pub fn wait_for_mist(tab: BrowserTab) {
  expect becomes_true(9s, () => prompt(tab) == "Which gate?")
}

// Times the coming look, and ends with the mist down.
pub fn expect_look_as_promised(tab: BrowserTab) {
  tab.set_frame_rate(20)
  promised = tally(tab).look_in_seconds()
  wait_for_maze(tab)
  var stood = 0.0
  while prompt(tab) != "Which gate?" {
    wait(50ms)
    stood += 0.05
  }

  expect stood.is_near(promised, 0.1)
}

pub fn wait_for_verdict(tab: BrowserTab) {
  expect becomes_true(4s, () => tab.is_visible(css(".gate.right, .gate.wrong")))
}

pub fn answer(tab: BrowserTab, gate: Str) {
  wait_for_mist(tab)
  tab.click("{gate} gate")
  wait_for_verdict(tab)
}

// Presses the first screen's main button, and ends under the mist.
pub fn go_to_mist(tab: BrowserTab) -> RoundShown {
  tab.click(css(".actions .primary"))
  wait_for_mist(tab)
  round_shown(tab)
}

pub fn expect_mist_at_once(tab: BrowserTab, maze: Int, left: RoundShown) {
  tab.click("Go on from maze {maze}")
  expect prompt(tab) == "Which gate?" and round_shown(tab) == left
}

// The test is run once with each way of leaving.
pub fn leave(tab: BrowserTab) {
  if each(true, false) { tab.click("Home") } else { tab.reload() }
}

pub fn choices(tab: BrowserTab) -> List<Text> { tab.texts(css(".actions button")) }

pub fn score(tab: BrowserTab) -> Text { tab.texts(css(".score dd"))[0] }

pub fn who(tab: BrowserTab) -> Text { tab.texts(css(".who strong")).join("") }

pub fn is_warning(tab: BrowserTab) -> Bool {
  tab.is_visible("Your changes couldn't be saved on this device.")
}

pub fn has_notice(tab: BrowserTab) -> Bool {
  tab.is_visible("At least one saved game couldn't be read, and has been left out.")
}

// These start and end on the first screen.

pub fn add_player(tab: BrowserTab, name: Str) {
  tab.click("Players")
  tab.type("New player's name", name)
  tab.click("Add player")
}

pub fn rename_player(tab: BrowserTab, from: Str, to: Str) {
  tab.click("Players")
  tab.click("Rename {from}")
  tab.type("New name for {from}", to)
  tab.click("Save name")
  tab.click("Close")
}

pub fn switch_to(tab: BrowserTab, name: Str) {
  tab.click("Players")
  tab.click("Play as {name}")
}

// A test's storage is simply full or not, so any room comes as the yes is given.
pub fn forget_player(tab: BrowserTab, name: Str, makes_room: Bool = false) {
  tab.click("Players")
  tab.click("Forget {name}")
  if makes_room { tab.set_storage_full(false) }
  tab.click("Forget them")
  if tab.is_visible("Close") { tab.click("Close") }
}

pub fn player_names(tab: BrowserTab) -> List<Text> {
  tab.click("Players")
  names = tab.texts(css(".players .name"))
  tab.click("Close")
  names
}
