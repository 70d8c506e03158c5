import test_tabs { css }
import ../helpers/driver { heading, score }
import ../helpers/made_up { game_with, games_by, middling_eye, play_rounds }
import ../helpers/opening { open_report }
import ../rules/estimate { estimate }
import ../rules/eye { Eye }
import ../rules/logbook { Logbook }
import ../rules/recipe { Recipe }

with test_tabs

const wary = Eye { bearings: 200.0, pace: 20.0, bend: 10.0, fork: 400.0 }

// The number that comes just before a word, as in "+12 ms".
fn number_before(text: Str, word: Str) -> F64 {
  (before, _) = text.cut_text(" {word}")
  before.words().list().last()?.to_float() else panic("There's no number.")
}

test "the score counts the answers" {
  var book = Logbook()
  book.start(1)
  play_rounds(edit book, 5, _ => (2000, true))
  play_rounds(edit book, 3, _ => (400, false))
  play_rounds(edit book, 14, _ => (870, true))
  play_rounds(edit book, 1, _ => (500, false))
  play_rounds(edit book, 9, _ => (1500, true))
  expect open_report(book.finished).texts(css(".score dd")) == ["28 of 32", "14", "0.87 s"]
}

test "a game with no miss has a best run of 32, and opens on the replay of its longest look" {
  var book = Logbook()
  book.start(1)
  play_rounds(edit book, 6, _ => (1000, true))
  play_rounds(edit book, 1, _ => (2500, true))
  play_rounds(edit book, 25, _ => (1000, true))
  tab = open_report(book.finished)
  expect tab.texts(css(".score :is(dt, dd)"))
    == ["Right", "32 of 32", "Best run", "32", "Quickest find", "1.00 s"]
  expect tab.attribute("Maze 7, 2.50 s, right", "aria-pressed") == "true"
  expect tab.has_text(css(".caption p"), "Maze 7 had") and tab.is_visible(css("canvas"))
}

test "a game with no right answer has a best run of 0, and no quickest find" {
  tab = open_report([game_with(seed: 1, right: 0, wrong: 32)])
  expect tab.texts(css(".score :is(dt, dd)")) == ["Right", "0 of 32", "Best run", "0"]
}

test "a run doesn't carry on from one game into the next" {
  var book = Logbook()
  book.start(1)
  play_rounds(edit book, 12, _ => (2000, false))
  play_rounds(edit book, 20, _ => (2000, true))
  book.start(2)
  play_rounds(edit book, 15, _ => (2000, true))
  play_rounds(edit book, 17, _ => (2000, false))
  tab = open_report(book.finished)
  tab.click("Last 2 games")
  expect tab.texts(css(".score dd")) == ["35 of 64", "20", "2.00 s"]
}

test "the speed and the costs are close to those of the eye that played" {
  games = games_by([wary])
  tab = open_report(games)

  // This eye needs 200 + 23 × 20 + 9 × 10 + 2 × 400 = 1,550 ms, which is 14.8 paces a second.
  speed = number_before(heading(tab), "paces")
  need = number_before(tab.texts(css(".lead"))[0], "s to be")
  expect speed.is_near(14.8, 2.0) and (speed * need).is_near(23.0, 0.2)

  found = estimate(games[0].trials)
  expect found.fork.low < 400.0 < found.fork.high and found.bend.low < 10.0 < found.bend.high
  for (row, cost) in [("pace", found.pace), ("bend", found.bend), ("fork", found.fork)] {
    expect tab.texts(css(".{row} :is(.label, strong, small)")) == [
      "Each {row}",
      "+{cost.likely.to_fixed(0)} ms",
      "{cost.low.to_fixed(0)} to {cost.high.to_fixed(0)} ms",
    ]

    // The fork's band ends short of 500 ms, so that's how long the track is.
    expect found.fork.high < 500.0
    track = tab.bounding_box(css(".{row} .track"))
    (band, dot) = (tab.bounding_box(css(".{row} .band")), tab.bounding_box(css(".{row} .dot")))
    drawn = [band.x, dot.x + dot.width / 2.0, band.x + band.width].map(
      x => 500.0 * (x - track.x) / track.width
    )
    expect drawn[0].is_near(cost.low, 2.0) and drawn[1].is_near(cost.likely, 2.0)
    expect drawn[2].is_near(cost.high, 2.0)
  }

  expect tab.is_visible("A fork slows you more than a bend does.")
}

test "someone whose forks cost 700 ms isn't told only that they cost about 520" {
  set_time_limit(120s)
  tab = open_report(games_by(List.filled(10, Eye { ..wary, fork: 700.0 })))
  tab.click("Last 10 games")
  expect tab.has_text(css(".findings section:has(.costs)"), "A fork may cost you more")
}

fn notes_on_limits(games: [Game]) -> List<Text> {
  open_report(games).texts(css(".findings p")).filter(text => text.contains("may cost you more"))
}

// Every look is the longest, and still this eye misses one in four of the hard mazes.
fn game_of_longest_looks(is_hard: fn(Recipe) -> Bool) -> Game {
  var book = Logbook()
  book.start(1)
  play_rounds(edit book, 32, order => (6000, not is_hard(order.recipe) or order.rank != :farthest))
  book.finished[0]
}

test "one note covers all of the costs that may be more, and gives their limits" {
  set_time_limit(120s)
  expect notes_on_limits(games_by([Eye { ..wary, fork: 700.0 }]))
    == ["A fork may cost you more than this. The game measures up to 560 ms for a fork."]

  expect notes_on_limits([game_of_longest_looks(recipe => recipe.is_long or recipe.is_twisty)]) == [
    "A pace or a bend may cost you more than this. "
      + "The game measures up to 140 ms for a pace and 280 ms for a bend.",
  ]

  expect notes_on_limits([game_of_longest_looks(_ => true)]) == [
    "A pace, a bend or a fork may cost you more than this. "
      + "The game measures up to 140 ms for a pace, 280 ms for a bend and 560 ms for a fork.",
  ]
}

test "a slow eye's cost is within its band, or else the report says that it may be more" {
  set_time_limit(300s)
  quick = Eye { bearings: 200.0, pace: 5.0, bend: 10.0, fork: 20.0 }
  slowness = each(1.0, 3.0, 4.5)
  (row, cost, eye) = each(
    ("pace", 40.0 * slowness, Eye { ..quick, pace: 40.0 * slowness }),
    ("bend", 100.0 * slowness, Eye { ..quick, bend: 100.0 * slowness }),
    ("fork", 200.0 * slowness, Eye { ..quick, fork: 200.0 * slowness }),
  )
  tab = open_report(games_by([eye]))
  may_be_more = tab.texts(css(".limits")).any(note => note.contains("ms for a {row}"))
  expect cost <= number_before(tab.texts(css(".{row} small"))[0], "ms") or may_be_more
  if slowness == 1.0 {
    expect not tab.has_text(css(".findings"), "may cost you more")
  }
}

test "someone who did no better than guessing is told so, and given no estimate" {
  right = each(0, 12)
  var book = Logbook()
  book.start(1)
  play_rounds(edit book, right, _ => (3000, true))
  play_rounds(edit book, 32 - right, _ => (3000, false))
  tab = open_report(book.finished)
  expect heading(tab) == "The mist kept its secrets" and tab.count(css(".cost")) == 0
  expect score(tab) == "{right} of 32"
}

test "one more press of Space doesn't leave the report, but Play again does" {
  tab = open_report(games_by([wary]))
  tab.press("space")
  tab.click("Play again")
  expect heading(tab) == "Maze 1 of 32"
}

test "the report counts the latest game under one tab, and all of them under the other" {
  set_time_limit(120s)
  dizzy = Eye { bearings: 200.0, pace: 20.0, bend: 250.0, fork: 5.0 }
  tab = open_report(games_by(List.filled(9, dizzy) + [wary]))
  expect score(tab) == "24 of 32"
  expect tab.is_visible("A fork slows you more than a bend does.")
  tab.click("Last 10 games")
  expect score(tab) == "240 of 320"
  expect tab.is_visible("A bend slows you more than a fork does.")
  expect tab.has_text(css(".picks"), "was right 80 times")
}

test "a bend and a fork aren't ranked while their bands overlap" {
  tab = open_report(games_by([middling_eye]))
  expect tab.is_visible("It's too close to say yet whether a bend or a fork slows you more.")
}
