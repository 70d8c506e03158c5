// Works out a player's eye from their answers. It tries thousands of possible eyes, and weighs each
// by how likely it would have been to give those answers.
import ./eye { Eye, chance_of_right }
import ./game { Look, Trial, longest_look, shortest_look }
import ./recipe { Recipe }

// The values to try for one part of an eye. They run from 0 to `most` milliseconds, and are closer
// together near 0, since small costs are likelier than large ones.
data Scale { steps: Int, most: F64 }

const bearings_scale = Scale { steps: 8, most: 1000.0 }
const pace_scale = Scale { steps: 16, most: 140.0 }
const bend_scale = Scale { steps: 14, most: 280.0 }
const fork_scale = Scale { steps: 14, most: 560.0 }

fn Scale.at(self, position: F64) -> F64 { @most * (position / F64(@steps)).powi(2) }

fn Scale.values(self) -> List<F64> { List.filled_by(@steps, step => @at(F64(step) + 0.5)) }

fn Scale.step_of(self, value: F64) -> Int {
  ((value / @most).sqrt() * F64(@steps)).floor().to_int_clamped(0, @steps - 1)
}

// A best guess in milliseconds, and the range that holds the middle 80% of the weight. If that
// reaches the last value that's tried, the truth may be beyond `limit`.
pub data Cost { likely: F64, low: F64, high: F64, limit: F64, may_be_more: Bool }

pub data Estimate { bearings: Cost, pace: Cost, bend: Cost, fork: Cost }

pub fn Estimate.eye(self) -> Eye {
  Eye { bearings: @bearings.likely, pace: @pace.likely, bend: @bend.likely, fork: @fork.likely }
}

data Candidate { eye: Eye, weight: F64 = 1.0 }

pub fn estimate(trials: [Trial]) -> Estimate {
  var candidates = all_candidates()
  for trial in trials { weigh(edit candidates, trial) }
  Estimate {
    bearings: cost(candidates, bearings_scale, eye => eye.bearings),
    pace: cost(candidates, pace_scale, eye => eye.pace),
    bend: cost(candidates, bend_scale, eye => eye.bend),
    fork: cost(candidates, fork_scale, eye => eye.fork),
  }
}

// A look that's only just enough teaches the most about the eye, and is the most fun too. The page
// shows its length, so it mustn't tell whether this route has the extra bend.
pub fn next_look(trials: [Trial], recipe: Recipe) -> Look {
  player = estimate(trials).eye()
  need = [false, true].sum(has_extra_bend => player.need(recipe.traits(has_extra_bend))) / 2.0
  need.round().to_int_clamped(shortest_look, longest_look)
}

fn all_candidates() -> List<Candidate> {
  var candidates = List<Candidate>()
  (bends, forks) = (bend_scale.values(), fork_scale.values())
  for bearings in bearings_scale.values() {
    for pace in pace_scale.values() {
      for bend in bends {
        for fork in forks {
          candidates.push(Candidate { eye: Eye { bearings, pace, bend, fork } })
        }
      }
    }
  }

  candidates
}

// The weights are scaled to add up to 1, or a long history would shrink them all to nothing.
fn weigh(edit candidates: [Candidate], trial: Trial) {
  (route, look, is_right) = (trial.traits(), F64(trial.look), trial.is_right())
  var total = 0.0
  for edit candidate in candidates {
    chance = chance_of_right(look, candidate.eye.need(route))
    candidate.weight *= if is_right { chance } else { 1.0 - chance }
    total += candidate.weight
  }

  for edit candidate in candidates { candidate.weight /= total }
}

fn cost(candidates: [Candidate], scale: Scale, part: fn(Eye) -> F64) -> Cost {
  var weights = List.filled(scale.steps, 0.0), total = 0.0, weighted_sum = 0.0
  for candidate in candidates {
    weights[scale.step_of(part(candidate.eye))] += candidate.weight
    total += candidate.weight
    weighted_sum += candidate.weight * part(candidate.eye)
  }

  Cost {
    likely: weighted_sum / total,
    low: scale.at(position_of(weights, 0.1 * total)),
    high: scale.at(position_of(weights, 0.9 * total)),
    limit: scale.most,
    may_be_more: weights[scale.steps - 1] > 0.1 * total,
  }
}

// Where the running total of the weights reaches `wanted`, if each is spread over its step.
fn position_of(weights: [F64], wanted: F64) -> F64 {
  var left = wanted
  for step, weight in weights {
    if left <= weight { return F64(step) + left / weight }
    left -= weight
  }

  F64(weights.size)
}
