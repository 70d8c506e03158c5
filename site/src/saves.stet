// This tab's copy of what's on the shelf: the players, which of them is playing, and that player's
// logbook and waiting maze. It knows nothing of the screen. `play.catch_up` brings it up to date.
import json
import ./rules/game { Game }
import ./rules/keys { chosen_key, logbook_key, name_key, waiting_key }
import ./rules/logbook { Logbook }
import ./rules/roster { Id, Roster }
import ./rules/waiting { Waiting }
import ./shelf

// On a first visit nothing of anyone's is saved, and the roster has a Player 1 that only this tab
// knows of.
data Players { roster: Roster, is_first_visit: Bool }

var players = read_players()
pub live roster = @players.roster
pub live is_first_visit = @players.is_first_visit
pub var player = @roster.find_or_first(json.try_decode<Id>(shelf.get(chosen_key) else ""))
var logbook_text = shelf.get(logbook_key(@player.id))
pub live logbook = read_logbook(@logbook_text)
pub var waiting = read_waiting(@player.id, @logbook.unfinished)

pub fn is_listed(id: Id) -> Bool { @roster.players.any(listed => listed.id == id) }

// Reads it all again, with this player playing, or the first if they've been forgotten.
pub fn read_again(wanted: Id) {
  // For as long as a first visit lasts, its Player 1 keeps their id.
  if not (@is_first_visit and shelf.players().is_empty()) { @players = read_players() }
  @player = @roster.find_or_first(wanted)
  @logbook_text = shelf.get(logbook_key(@player.id))
  @waiting = read_waiting(@player.id, @logbook.unfinished)
}

fn read_players() -> Players {
  var names = shelf.players().map(id => (id, shelf.get(name_key(id))))
  is_empty = names.is_empty()
  if is_empty { names.push((1 + Int(id_step()), none)) }
  Players { roster: Roster.read(names), is_first_visit: is_empty }
}

pub fn id_step() -> u32 { u32(Random.below(1 << 32)) }

// This has a name so that a claim in app.stet can say that no other code opens a logbook.
fn read_logbook(text: Text?) -> Logbook { Logbook.open(text) }

pub fn read_waiting(whose: Id, game: read Game?) -> Waiting? {
  claim if result is some(maze) {
    game is some(unfinished) and any shelf.get(key) returned some(text) {
      key == waiting_key(whose) and Waiting.read(text, unfinished) == maze
    }
  }

  Waiting.read(try shelf.get(waiting_key(whose)), try game)
}

// Changes a player's logbook, and saves it. It's none if they're no longer this tab's player.
pub fn change<R: Owned>(whose: Id, make_change: pure fn(edit Logbook) -> R) -> R? {
  claim before shelf.put(key, _) { key == logbook_key(whose) }
  claim before shelf.discard(key) { key == waiting_key(whose) }

  if @player.id != whose { return none }
  var changed = copy @logbook
  outcome = make_change(edit changed)

  // An answer or a new game drops the waiting maze, even if there's no room to save either.
  if changed.unfinished != @logbook.unfinished {
    shelf.discard(waiting_key(whose))
    @waiting = none
  }

  if changed != @logbook {
    text = json.encode(changed)
    shelf.put(logbook_key(whose), text)
    @logbook_text = text

    // This save ends a first visit.
    if @is_first_visit { @players = read_players() }
  }

  some(outcome)
}

pub fn keep_waiting(whose: Id, maze: Waiting) {
  claim before shelf.put(key, _) { key == waiting_key(whose) }
  claim before shelf.discard(key) { key == waiting_key(whose) }

  if @waiting == maze { return }
  game = @logbook.unfinished else panic("A maze is in no game.")

  // If there's no room for this, the text before it mustn't stay, and give the maze a second look.
  shelf.discard(waiting_key(whose))
  shelf.put(waiting_key(whose), maze.text(game))
  @waiting = maze
}
