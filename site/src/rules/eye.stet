// A model of a player's eye. It needs some time to get its bearings, and then some more for each
// pace, bend and fork of a route.
import ./recipe { Traits }

// All four are in milliseconds.
pub data Eye { bearings: F64, pace: F64, bend: F64, fork: F64 }

// How long a look this eye needs in order to be right three times in four.
pub fn Eye.need(self, route: Traits) -> F64 {
  @bearings + @pace * F64(route.paces) + @bend * F64(route.bends) + @fork * F64(route.forks)
}

const guess_chance = 0.25
const target_chance = 0.75

// Even after a long look, people sometimes slip.
const best_chance = 0.97

// The chance climbs along an S-curve, which passes `target_chance` when the look equals the need.
pub fn chance_of_right(look: F64, need: F64) -> F64 {
  ratio = look / need
  odds = ratio * ratio * ratio * (target_chance - guess_chance) / (best_chance - target_chance)
  guess_chance + (best_chance - guess_chance) * odds / (1.0 + odds)
}

expect chance_of_right(0.0, 900.0) == 0.25
expect chance_of_right(900.0, 900.0).is_near(0.75, 0.000001)
expect chance_of_right(90000.0, 900.0).is_near(0.97, 0.000001)
