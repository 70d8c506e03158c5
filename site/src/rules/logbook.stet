// One player's latest games, oldest first. This is what the page saves.
import json { Json, RawJson }
import ./game { Game, Trial }

// People get quicker with practice, so old games would only blur the estimate.
pub const games_kept = 10

// Nobody plays this many games. A higher number isn't damage, or else the game after one that had
// just this number would be lost.
const highest_believed = 1_000_000_000

// `has_notice` is saved with the games, so the save that drops a damaged one also records that the
// player has to be told. `last_number` is saved so that a lost game's number isn't given again.
pub type Logbook {
  pub readonly finished: List<Game>,
  pub readonly unfinished: Game?,
  pub readonly has_notice: Bool = false,
  last_number: Size = 0,
}
  // Half a game isn't balanced, so it never gets into a report.
  claim every game in @finished { game.is_over() }
  claim @finished.size <= games_kept
  claim if @unfinished is some(game) { not game.is_over() }
  claim every method { keeps_finished_games(old @finished, @finished) }

  // Only starting a new game can drop the answers of an unfinished one.
  claim every method except [start, try_start] { @latest_trials().starts_with(old @at_stake()) }

  // The notice neither comes nor goes with play.
  claim every method except [dismiss_notice] { @has_notice == old @has_notice }

// A finished game never changes, and only the oldest of ten is ever dropped, for a newer one.
spec fn keeps_finished_games(was: [Game], now: [Game]) -> Bool {
  now.starts_with(was) or (was.size == 10 and now.size == 10 and now[..9] == was[1..])
}

pub Logbook is Json { is_saved = true }

pub fn Logbook.new() -> Logbook { Logbook { finished: [], unfinished: none } }

// Reads a save that's sound. Decoding skips a name that it doesn't know, since a later version may
// have added it, but a game under such a name would be lost in silence.
pub fn Logbook.read(text: Str) -> Logbook? {
  claim if result is some(logbook) {
    json.try_decode<Logbook>(text) is some(saved)
      and are_kept(saved.finished, logbook.finished)
      and logbook.unfinished == saved.unfinished
      and logbook.has_notice == saved.has_notice
  }

  if members(text)
      .any((name, value) => name != "unfinished" and members(value.text()).has("plan")) {
    return none
  }

  saved = try json.try_decode<Logbook>(text)
  (finished, _) = number_games(saved.finished.map(game => some(game)))
  Logbook { ..saved, finished, last_number: believed(saved.last_number) else 0 }
}

// A saved number that's too high counts as missing, so there's always room to count on.
fn believed(saved: Size?) -> Size? {
  number = try saved
  if number <= highest_believed { number } else { none }
}

// Gives the games in these places, and the highest place's number. A place that has no number of
// its own follows on from the highest before it, even if its game has been left out.
fn number_games(places: [Game?]) -> (List<Game>, Size) {
  claim are_kept(places.filter_map(place => place), result.0)

  var games = List<Game>(), highest: Size = 0
  for place in places {
    number: Size = believed(place?.number) else (highest + 1)
    highest = max(highest, number)
    if place is some(game) { games.push(game.numbered(number)) }
  }

  (games, highest)
}

// They're the same games in the same order, each with a number, which is its own if it had one of
// up to a billion.
spec fn are_kept(saved: [Game], kept: [Game]) -> Bool {
  kept.size == saved.size and every i, game in kept {
    game.trials == saved[i].trials
      and game.number is not none
      and (if saved[i].number is some(own) and own <= 1_000_000_000 { game.number == own })
  }
}

// What's left of a save that can't be read whole. Each game stands or falls by itself.
pub fn Logbook.salvage(text: Str) -> Logbook {
  spec texts = split(text)
  claim result.has_notice

  // These are the sound games in their order, or the latest ten if a save somehow has more.
  spec sound = texts.finished.filter_map(part => read_game(part, is_over: true))
  claim are_kept(sound[max(0, sound.size - 10)..], result.finished)
  claim result.unfinished
    == if texts.unfinished is some(part) { read_game(part, is_over: false) } else { none }

  parts = split(text)
  places = parts.finished.map(part => read_game(part, is_over: true))
  prove places.filter_map(place => place) == sound
  (finished, highest) = number_games(places)
  Logbook {
    finished: finished[max(0, finished.size - games_kept)..],
    unfinished: if parts.unfinished is some(part) { read_game(part, is_over: false) } else { none },
    has_notice: true,
    last_number: max(highest, believed(parts.last_number) else 0),
  }
}

// The text of each game in a save, and its last number if that can be read.
data Parts { finished: List<RawJson>, unfinished: RawJson?, last_number: Size? }

fn split(text: Str) -> Parts {
  found = members(text)
  finished = if found.get("finished") is some(list) {
    json.try_decode<List<RawJson>>(list.text())
  } else {
    none
  }

  last_number = json.try_decode<Size>(found.get("last_number")?.text() else "")
  Parts { finished: finished else [], unfinished: found.get("unfinished"), last_number }
}

// It's empty if the text isn't a JSON object.
fn members(text: Str) -> Map<Text, RawJson> { json.try_decode<Map<Text, RawJson>>(text) else Map() }

// Decoding tests all of Game's claims. A game that's filed in the wrong place is damaged too.
fn read_game(part: RawJson, is_over: Bool) -> Game? {
  claim every game: Game {
    (result == game)
      == (json.try_decode<Game>(part.text()) == game and (game.trials.size == 32) == is_over)
  }

  game = try json.try_decode<Game>(part.text())
  if game.is_over() == is_over { game } else { none }
}

pub fn Logbook.dismiss_notice(edit self) {
  claim identical(self, Logbook { ..old self, has_notice: false })

  @has_notice = false
}

// The answers that starting a new game would lose.
pub fn Logbook.at_stake(self) -> List<Trial> { @unfinished?.trials else [] }

// This takes the place of any game that was left unfinished.
pub fn Logbook.start(edit self, seed: u32) {
  claim @finished == old @finished
  claim @unfinished is some(game) and game.trials.is_empty()

  @unfinished = Game(seed)
}

// Returns false, and starts nothing, unless the answers at stake are none or just those `given_up`.
pub fn Logbook.try_start(edit self, seed: u32, given_up: [Trial]) -> Bool {
  claim result
    == if old @unfinished is some(game) {
      game.trials.is_empty() or game.trials == given_up
    } else {
      true
    }

  claim if result {
    @unfinished is some(game) and game.trials.is_empty()
  } else {
    identical(self, old self)
  }

  if not @at_stake().is_empty() and @at_stake() != given_up { return false }
  @start(seed)
  true
}

// Adds the answer to the unfinished game, if it's for the round that's due.
pub fn Logbook.record(edit self, trial: Trial) {
  require trial.is_possible()
  claim if old @unfinished is some(game) and game.next_order() == trial.order {
    if game.trials.size < 31 {
      @unfinished?.trials == game.trials + [trial] and @finished == old @finished
    } else {
      @unfinished is none
        and @finished.size == min(old @finished.size + 1, 10)
        and @finished[@finished.size - 1].trials == game.trials + [trial]
        and (old @finished).ends_with(@finished[..@finished.size - 1])
    }
  } else {
    identical(self, old self)
  }

  // A game that's filed gets the next number.
  claim if old @unfinished is not none and @unfinished is none {
    @finished.last()?.number == old @next_number()
  }

  var game = @unfinished else return
  game.record(trial)
  if game.is_over() {
    @last_number = @next_number()
    if @finished.size == games_kept { _ = @finished.remove(0) }
    @finished.push(game.numbered(@last_number))
    @unfinished = none
  } else {
    @unfinished = game
  }
}

fn Logbook.next_number(self) -> Int {
  claim result > @last_number
  claim every game in @finished { (game.number else 0) < result }

  max(@last_number, @finished.map(game => game.number else 0).max() else 0) + 1
}

// The answers in the game that's being played, or that has just ended.
pub fn Logbook.latest_trials(self) -> List<Trial> {
  @unfinished?.trials else (@finished.last()?.trials else [])
}
