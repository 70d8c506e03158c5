import random
import ../helpers/made_up { game_by, made_up_answer }
import ./game { Game }
import ./recipe { Traits }

const plain = Recipe { is_long: false, is_twisty: false, is_forked: false }
const knotty = Recipe { is_long: true, is_twisty: true, is_forked: true }

fn Cost.covers(self, truth: F64) -> Bool { @low <= truth <= @high }

// Each round is given just the look that this eye needs, and three answers in four are right.
fn perfect_evidence(eye: Eye, games: Int) -> List<Trial> {
  one_game = game_by(eye, 1).trials.map(trial => {
    need = eye.need(trial.traits()).round()
    made_up_answer(
      trial.order,
      need.to_int_clamped(shortest_look, longest_look),
      trial.order.rank != :third,
    )
  })

  List.filled(games, one_game).flat_map(trials => trials)
}

test "an eye that's slowed by bends is told from one that's slowed by forks" {
  (bend, fork) = each((150.0, 20.0), (15.0, 300.0))
  found = estimate(perfect_evidence(Eye { bearings: 250.0, pace: 30.0, bend, fork }, 40))
  expect found.pace.likely.is_near(30.0, 6.0) and found.pace.covers(30.0)
  expect found.bend.likely.is_near(bend, 15.0) and found.bend.covers(bend)
  expect found.fork.likely.is_near(fork, 20.0) and found.fork.covers(fork)
}

test "the estimate goes by the counts of the routes that were played" {
  trials = perfect_evidence(Eye { bearings: 250.0, pace: 30.0, bend: 80.0, fork: 150.0 }, 40)
  doubled = trials.map(trial => Trial {
    ..trial,
    counted: Traits { ..trial.traits(), bends: 2 * trial.traits().bends },
  })

  expect estimate(trials).bend.covers(80.0) and estimate(doubled).bend.covers(40.0)
  expect not estimate(doubled).bend.covers(80.0)
}

test "the ranges narrow as games are added" {
  eye = Eye { bearings: 250.0, pace: 30.0, bend: 80.0, fork: 150.0 }
  (one, ten) = (estimate(perfect_evidence(eye, 1)), estimate(perfect_evidence(eye, 10)))
  expect ten.bend.high - ten.bend.low < 0.7 * (one.bend.high - one.bend.low)
  expect ten.fork.high - ten.fork.low < 0.7 * (one.fork.high - one.fork.low)
}

test "after one game, about four ranges in five hold the truth" {
  set_time_limit(120s)
  var rng = random.new(3), covered = 0, right = 0
  candidates = all_candidates()
  for seed in 0..40 {
    eye = candidates[rng.below(candidates.size)].eye
    trials = game_by(eye, u32(seed)).trials
    found = estimate(trials)
    checks = [found.pace.covers(eye.pace), found.bend.covers(eye.bend), found.fork.covers(eye.fork)]
    covered += checks.count(is_covered => is_covered)
    right += trials.count(trial => trial.is_right())
  }

  expect 84 <= covered <= 108  // This is 70% to 90% of the 120 ranges.
  expect 896 <= right <= 1024  // This is 70% to 80% of the 1,280 answers.
}

test "a right answer shortens the next look, and a wrong one lengthens it" {
  order = Game(1).next_order() else panic("A new game is over.")
  first = next_look([], order.recipe)
  expect next_look([made_up_answer(order, first, true)], order.recipe) < first
  expect next_look([made_up_answer(order, first, false)], order.recipe) > first
}

test "a harder maze gets a longer look" {
  expect next_look([], plain) == 1777 and next_look([], knotty) == 3455
}

test "the estimate is made of real numbers, whatever the answers" {
  order = Game(1).next_order() else panic("A new game is over.")
  trials =
    List.filled(320, made_up_answer(order, each(shortest_look, longest_look), each(false, true)))
  found = estimate(trials)
  for part in [found.bearings, found.pace, found.bend, found.fork] {
    expect 0.0 <= part.low <= part.likely <= part.high <= 1000.0
  }
}
