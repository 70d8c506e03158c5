// Keeps the players, their logbooks and their waiting mazes in the browser, and knows who's playing
// in this tab.
import json
import storage
import ./play
import ./rules/game { Game }
import ./rules/keys { chosen_key, logbook_key, name_key, waiting_key }
import ./rules/logbook { Logbook }
import ./rules/roster { Id, Player, Roster }
import ./rules/waiting { Waiting }
import ./shelf

live other_tabs = storage.watch("", on.outside_change: _ = catch_up())

// While nothing of anyone's is saved, the roster has a Player 1 that only this tab knows of.
var is_first_visit = shelf.players().is_empty()
pub var roster = read_roster()
pub var player = @roster.find_or_first(json.try_decode<Id>(shelf.get(chosen_key) else ""))
var logbook_text = shelf.get(logbook_key(@player.id))
pub live logbook = read_logbook(@logbook_text)
pub var waiting = read_waiting(@player.id, @logbook.unfinished)

fn read_roster() -> Roster {
  saved = shelf.players().map(id => (id, shelf.get(name_key(id))))
  if saved.is_empty() { Roster.read([(1 + Int(id_step()), none)]) } else { Roster.read(saved) }
}

fn id_step() -> u32 { u32(Random.below(1 << 32)) }

// This has a name so that a claim in app.stet can say that no other code opens a logbook.
fn read_logbook(text: Text?) -> Logbook { Logbook.open(text) }

pub fn read_waiting(whose: Id, game: read Game?) -> Waiting? {
  claim if result is some(maze) {
    game is some(unfinished) and any shelf.get(key) returned some(text) {
      key == waiting_key(whose) and Waiting.read(text, unfinished) == maze
    }
  }

  Waiting.read(try shelf.get(waiting_key(whose)), try game)
}

// Takes in what other tabs have saved, which a tab that has been asleep may not have heard of.
// Returns false if this tab's player has been forgotten.
pub fn catch_up() -> Bool {
  shelf.check_other_tabs()
  was_first_visit = replace(edit @is_first_visit, shelf.players().is_empty())
  if not (was_first_visit and @is_first_visit) { @roster = read_roster() }
  was_playing = @player.id
  take_up(@roster.find_or_first(was_playing))
  was_first_visit or @player.id == was_playing
}

// What this tab is showing is out of date, unless it has the same player with the same games. So is
// an unanswered round, once another tab has shown or replaced its maze.
fn take_up(next: Player) {
  (was_playing, was, was_waiting) = (@player.id, copy @logbook, copy @waiting)
  @player = next
  @logbook_text = shelf.get(logbook_key(next.id))
  @waiting = read_waiting(next.id, @logbook.unfinished)
  has_same_games = was.finished == @logbook.finished and was.unfinished == @logbook.unfinished
  if next.id != was_playing or not has_same_games { play.go_home() }
  if play.is_unanswered and @waiting != was_waiting { play.go_home() }
}

// Makes a change to a player's newest save. It's none if they're no longer this tab's player.
pub fn change<R: Owned>(whose: Id, make_change: pure fn(edit Logbook) -> R) -> R? {
  claim before shelf.put(key, _) { key == logbook_key(whose) }
  claim before shelf.discard(key) { key == waiting_key(whose) }

  _ = catch_up()
  if @player.id != whose { return none }
  var changed = copy @logbook
  outcome = make_change(edit changed)

  // An answer or a new game drops the waiting maze, even if there's no room to save either.
  if changed.unfinished != @logbook.unfinished {
    shelf.discard(waiting_key(whose))
    @waiting = none
  }

  if changed != @logbook {
    text = json.encode(changed)
    shelf.put(logbook_key(whose), text)
    (@logbook_text, @is_first_visit) = (text, false)
  }

  some(outcome)
}

pub fn keep_waiting(whose: Id, maze: Waiting) {
  claim before shelf.put(key, _) { key == waiting_key(whose) }
  claim before shelf.discard(key) { key == waiting_key(whose) }

  if @waiting == maze { return }
  game = @logbook.unfinished else panic("A maze is in no game.")

  // If there's no room for this, the text before it mustn't stay, and give the maze a second look.
  shelf.discard(waiting_key(whose))
  shelf.put(waiting_key(whose), maze.text(game))
  @waiting = maze
}

pub fn choose(id: Id) {
  _ = catch_up()
  chosen = @roster.players.first_where(other => other.id == id) else return
  shelf.put(chosen_key, json.encode(id))
  take_up(chosen)
}

pub fn add_player(typed: Str) {
  _ = catch_up()
  id = @roster.add(typed, id_step())
  save_names()
  choose(id)
}

pub fn rename(id: Id, typed: Str) {
  _ = catch_up()
  @roster.rename(id, typed)
  save_names()
  _ = catch_up()
}

// That includes each "Player N" who has no name saved, or N would change as other names do.
fn save_names() {
  claim before shelf.put(key, _) { key.ends_with(".name") }

  for named in @roster.players {
    (key, text) = (name_key(named.id), named.name_text())
    if shelf.get(key) != text { shelf.put(key, text) }
  }
}

pub fn forget(whom: Id) {
  claim shelf.forget(whom) called
  claim before shelf.forget(removed) { removed == whom }

  _ = catch_up()
  save_names()
  shelf.forget(whom)
  _ = catch_up()
}

// A question about a player is raced against this, and so closes when they go.
pub fn wait_until_forgotten(whom: Id) {
  await until not @roster.players.any(listed => listed.id == whom)
}
