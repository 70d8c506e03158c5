// A game: the mazes that it will ask for, and the answers so far.
import json { Json }
import random
import ./field { Side }
import ./layout { Rank }
import ./maze { Maze, Order }
import ./recipe { Recipe, Traits }

// There's a round for each of the eight recipes with each of the four ranks of gate.
pub const rounds_per_game = 32

const all_orders: List<Order> = List.filled_by(rounds_per_game, i => Order {
  recipe: Recipe { is_long: i % 2 == 1, is_twisty: i / 2 % 2 == 1, is_forked: i / 4 % 2 == 1 },
  rank: Rank.all[i / 8],
})

// How long a maze stands, in milliseconds.
pub const shortest_look = 300
pub const longest_look = 6000
pub type Look = Int where shortest_look <= it <= longest_look

// A round that has been answered. Its order and seed can grow a maze again, and its fingerprint
// says whether that's the one that was played.
pub data Trial {
  order: Order,
  seed: u32,
  look: Look,
  gate: Side,
  picked: Rank,
  counted: Traits? = none,
  fingerprint: u32? = none,
}

pub Trial is Json

pub fn Trial.new(maze: Maze, seed: u32, look: Look, gate: Side) -> Trial {
  claim result.is_right() == maze.water_from(gate).has(maze.layout.scarecrow)
  claim result.order == maze.order and result.seed == seed and result.look == look
  claim result.gate == gate and result.picked == maze.layout.rank(gate)
  claim result.traits() == maze.traits() and result.fingerprint == maze.fingerprint()

  Trial {
    order: maze.order,
    seed,
    look,
    gate,
    picked: maze.layout.rank(gate),
    counted: maze.traits(),
    fingerprint: maze.fingerprint(),
  }
}

// The paces, bends and forks of the route that was played.
pub fn Trial.traits(self) -> Traits { @counted else early_traits(@order.recipe) }

// Early versions of the page saved no counts, and their routes always had these.
fn early_traits(recipe: Recipe) -> Traits {
  Traits {
    paces: if recipe.is_long { 28 } else { 16 },
    bends: if recipe.is_twisty { 11 } else { 5 },
    forks: if recipe.is_forked { 4 } else { 0 },
  }
}

// Whether its kind of maze ever has those counts.
pub fn Trial.is_possible(self) -> Bool {
  if @counted is some(route) { @order.recipe.allows(route) } else { true }
}

pub fn Trial.is_right(self) -> Bool { @picked == @order.rank }

// How many of the latest answers in a row were right.
pub fn streak(trials: [Trial]) -> Int {
  claim 0 <= result <= trials.size
  claim every i in trials.size - result..trials.size { trials[i].is_right() }
  claim result == trials.size or not trials[trials.size - result - 1].is_right()

  trials.size - 1 - (trials.find_last_where(trial => not trial.is_right()) else -1)
}

// A game gets its number when it's filed as finished. Earlier versions saved none.
pub type Game {
  plan: List<Order>,
  pub readonly trials: List<Trial>,
  pub readonly number: Size? = none,
}
  claim @plan.size == rounds_per_game
  claim every order in all_orders { @plan.count(planned => planned == order) == 1 }
  claim every rank in Rank.all { @plan.count(planned => planned.rank == rank) == 8 }
  claim @trials.size <= @plan.size
  claim every i, trial in @trials { trial.order == @plan[i] }
  claim every trial in @trials { trial.is_possible() }

  // An answer is never changed or taken back, and the rounds to come are never dealt again.
  claim every method { @trials.starts_with(old @trials) and @plan == old @plan }

pub Game is Json

pub fn Game.new(seed: u32) -> Game {
  claim result.trials.is_empty()

  var plan = all_orders
  var rng = random.new(seed)
  rng.shuffle(edit plan)
  Game { plan, trials: [] }
}

pub fn Game.numbered(self, number: Size) -> Game {
  claim identical(result, Game { ..self, number })

  Game { ..self, number }
}

pub fn Game.is_over(self) -> Bool { @trials.size == rounds_per_game }

pub fn Game.next_order(self) -> Order? {
  claim (result is none) == @is_over()

  @plan.get(@trials.size)
}

// No order comes up twice in a game, so this ignores a second answer to the same round.
pub fn Game.record(edit self, trial: Trial) {
  proved require trial.is_possible()
  claim if old @next_order() == trial.order {
    @trials == old @trials + [trial]
  } else {
    identical(self, old self)
  }

  if @next_order() == trial.order { @trials.push(trial) }
}

// Once a round has an answer, another for that round changes nothing, however late it comes.
pub proof fn takes_one_answer_a_round(game: Game, earlier: Int) {
  require 0 <= earlier < game.trials.size
  claim game.next_order() != game.trials[earlier].order

  spec order = game.plan[earlier]
  spec (played, to_come) = (game.plan[..game.trials.size], game.plan[game.trials.size..])
  proof count_join(played, to_come, planned => planned == order)
  prove to_come.count(planned => planned == order) == 0
}

// Over a whole game, the nearest gate is right exactly as often as each of the others.
pub proof fn is_balanced(game: Game, rank: Rank) {
  require game.is_over()
  claim game.trials.count(trial => trial.order.rank == rank) == 8

  prove game.trials.map(trial => trial.order).count(planned => planned.rank == rank) == 8
}

// That holds within each kind of maze too, and no trait comes up more often with another.
pub proof fn has_every_order_once(game: Game, order: Order) {
  require game.is_over()
  claim game.trials.count(trial => trial.order == order) == 1

  prove game.trials.map(trial => trial.order).count(planned => planned == order) == 1
}

// Every report is of games, so none counts a route that its kind of maze couldn't have had. The
// counts are written out, so that they don't follow a slip in the recipe.
pub proof fn has_only_possible_routes(game: Game, at: Int) {
  require 0 <= at < game.trials.size

  spec (kind, route) = (game.trials[at].order.recipe, game.trials[at].traits())
  spec is_early = game.trials[at].counted is none
  claim route.paces == if kind.is_long { 28 } else if is_early { 16 } else { 18 }
  claim if kind.is_twisty {
    route.bends is 11 | 12
  } else if is_early {
    route.bends == 5
  } else {
    route.bends is 6 | 7
  }

  claim route.forks == if kind.is_forked { 4 } else { 0 }
}
