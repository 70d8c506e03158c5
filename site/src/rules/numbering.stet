// Numbers a player's finished games. A game gets the next number as it's filed, and keeps it. One
// that was saved without a number is given one as it's read.
part of logbook

fn Logbook.next_number(self) -> Int {
  claim result > @last_number
  claim every game in @finished { (game.number else 0) < result }

  max(@last_number, @finished.map(game => game.number else 0).max() else 0) + 1
}

// Nobody plays a billion games, so a higher number in a save isn't believed. Counting on from it
// could overflow.
const highest_believed = 1_000_000_000

// A number that isn't believed counts as missing, and not as damage, so its game is still kept.
fn believed(saved: Size?) -> Size? {
  number = try saved
  if number <= highest_believed { number } else { none }
}

// `places` has each game of a save, or none where one was damaged. A place with no number follows
// on from the highest before it, so a damaged game uses one up. Returns the games that are left,
// with their numbers, and the highest number that any place had.
fn number_games(places: [Game?]) -> (List<Game>, Size) {
  claim are_kept(places.filter_map(place => place), result.0)

  var games = List<Game>(), highest: Size = 0
  for place in places {
    number: Size = believed(place?.number) else (highest + 1)
    highest = max(highest, number)
    if place is some(game) { games.push(game.numbered(number)) }
  }

  (games, highest)
}

// They're the same games in the same order, each with a number, which is its own if it had one of
// up to a billion.
spec fn are_kept(saved: [Game], kept: [Game]) -> Bool {
  kept.size == saved.size and every i, game in kept {
    game.trials == saved[i].trials
      and game.number is not none
      and (if saved[i].number is some(own) and own <= 1_000_000_000 { game.number == own })
  }
}
