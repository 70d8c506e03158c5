// Reads a logbook from the text of its save, which may be damaged.
part of logbook

// A player who has no save starts with an empty logbook.
pub fn Logbook.open(save: Text?) -> Logbook {
  text = save else return Logbook()
  Logbook.read(text) else Logbook.salvage(text)
}

// Reads a save that's sound. Decoding skips a name that it doesn't know, since a later version may
// have added it, but a game under such a name would be lost in silence.
pub fn Logbook.read(text: Str) -> Logbook? {
  claim if result is some(logbook) {
    json.try_decode<Logbook>(text) is some(saved)
      and are_kept(saved.finished, logbook.finished)
      and logbook.unfinished == saved.unfinished
      and logbook.has_notice == saved.has_notice
  }

  if members(text)
      .any((name, value) => name != "unfinished" and members(value.text()).has("plan")) {
    return none
  }

  saved = try json.try_decode<Logbook>(text)
  (finished, _) = number_games(saved.finished.map(game => some(game)))
  Logbook { ..saved, finished, last_number: believed(saved.last_number) else 0 }
}

// What's left of a save that can't be read whole. Each game stands or falls by itself.
pub fn Logbook.salvage(text: Str) -> Logbook {
  spec texts = split(text)
  claim result.has_notice

  // These are the sound games in their order, or the latest ten if a save somehow has more.
  spec sound = texts.finished.filter_map(part => read_game(part, is_over: true))
  claim are_kept(sound[max(0, sound.size - 10)..], result.finished)
  claim result.unfinished
    == if texts.unfinished is some(part) { read_game(part, is_over: false) } else { none }

  parts = split(text)
  places = parts.finished.map(part => read_game(part, is_over: true))
  prove places.filter_map(place => place) == sound
  (finished, highest) = number_games(places)
  Logbook {
    finished: finished[max(0, finished.size - games_kept)..],
    unfinished: if parts.unfinished is some(part) { read_game(part, is_over: false) } else { none },
    has_notice: true,
    last_number: max(highest, believed(parts.last_number) else 0),
  }
}

// The text of each game in a save, and its last number if that can be read.
data Parts { finished: List<RawJson>, unfinished: RawJson?, last_number: Size? }

fn split(text: Str) -> Parts {
  found = members(text)
  finished = if found.get("finished") is some(list) {
    json.try_decode<List<RawJson>>(list.text())
  } else {
    none
  }

  last_number = json.try_decode<Size>(found.get("last_number")?.text() else "")
  Parts { finished: finished else [], unfinished: found.get("unfinished"), last_number }
}

// It's empty if the text isn't a JSON object.
fn members(text: Str) -> Map<Text, RawJson> { json.try_decode<Map<Text, RawJson>>(text) else Map() }

// Decoding tests all of Game's claims. A game that's filed in the wrong place is damaged too.
fn read_game(part: RawJson, is_over: Bool) -> Game? {
  claim every game: Game {
    (result == game)
      == (json.try_decode<Game>(part.text()) == game and (game.trials.size == 32) == is_over)
  }

  game = try json.try_decode<Game>(part.text())
  if game.is_over() == is_over { game } else { none }
}
