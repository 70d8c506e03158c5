import ../helpers/made_up { play_rounds }

fn numbers(logbook: Logbook) -> List<Int> { logbook.finished.filter_map(game => game.number) }

test "a game is filed when its last round is answered" {
  var logbook = Logbook()
  logbook.start(1)
  play_rounds(edit logbook, 31, _ => (1000, true))
  expect logbook.finished.is_empty() and logbook.latest_trials().size == 31
  play_rounds(edit logbook, 1, _ => (1000, true))
  expect logbook.finished.size == 1 and logbook.unfinished is none
  expect logbook.latest_trials().size == 32
}

test "starting over drops only the unfinished game" {
  var logbook = Logbook()
  for rounds in [32, 5] {
    logbook.start(1)
    play_rounds(edit logbook, rounds, _ => (1000, true))
  }

  logbook.start(2)
  expect logbook.finished.size == 1 and logbook.latest_trials().is_empty()
}

test "an answer that isn't due is ignored" {
  var logbook = Logbook()
  logbook.start(1)
  play_rounds(edit logbook, each(5, 32), _ => (1000, true))
  before = copy logbook
  for trial in before.latest_trials() { logbook.record(Trial { ..trial, look: 2000 }) }
  expect logbook == before
}

test "the eleventh game pushes out the first" {
  var logbook = Logbook()
  for number in 1..=11 {
    logbook.start(1)
    play_rounds(edit logbook, 32, _ => (1000 + number, true))
  }

  expect logbook.finished.map(game => game.trials[0].look - 1000)
    == [2, 3, 4, 5, 6, 7, 8, 9, 10, 11]
  expect numbers(logbook) == [2, 3, 4, 5, 6, 7, 8, 9, 10, 11]
}
