// One maze on the field, from its first shoots to its flood. Times are in milliseconds.
import ./field { Side }
import ./game { Look, Trial }
import ./grower { grow }
import ./maze { Maze, Order }
import ./waiting { Seen, Waiting }

pub const sprouting_time = 900
pub const clearing_time = 250
pub const time_per_pace = 45

// After a longer gap between frames, the player can't have had the look that was intended.
const longest_gap = 500

// A round is spoiled if its look was interrupted. It can't be answered, and has to be grown again.
pub type Stage = sprouting | standing | misted | spoiled | flooding(Side)

// A maze that has no `look` is only on show. It never mists over, and any gate can be tried.
pub type Round {
  pub readonly maze: Maze,
  pub readonly seed: u32,
  pub readonly look: Look?,
  pub readonly stage: Stage = :sprouting,
  pub readonly time_in_stage: Int = 0,
}
  // No frame shows a maze once its look is over.
  claim if @stage == :standing and @look is some(look) { @time_in_stage < look }

  // A replay relies on the order and the seed to name the maze, and so does the canvas's cache.
  claim identical(@maze, grow(@maze.order, @seed))
  claim every method {
    identical(@maze, old @maze) and @seed == old @seed and @look == old @look
  }

  // Once the mist has come down on a maze, it never stands again.
  claim every method {
    old @stage is :sprouting | :standing or @stage is not :sprouting | :standing
  }

pub fn Round.new(order: Order, seed: u32, look: Look?) -> Round {
  claim result.maze.order == order and result.seed == seed and result.look == look
  claim result.stage == :sprouting and result.time_in_stage == 0

  Round { maze: grow(order, seed), seed, look }
}

// Shows an answered maze again, and floods it from the gate that was picked. This is none if the
// grower has changed since, and the seed no longer gives that maze.
pub fn Round.replay(trial: Trial) -> Round? {
  claim (result is not none) == (grow(trial.order, trial.seed).fingerprint() == trial.fingerprint)
  claim if result is some(round) {
    round.is_replay_of(trial) and round.stage == :flooding(trial.gate)
  }

  maze = grow(trial.order, trial.seed)
  if maze.fingerprint() != trial.fingerprint { return none }
  Round { maze, seed: trial.seed, look: none, stage: :flooding(trial.gate) }
}

// It has that answer's maze, and is only on show.
pub spec fn Round.is_replay_of(self, trial: Trial) -> Bool {
  @maze.order == trial.order
    and @seed == trial.seed
    and @maze.fingerprint() == trial.fingerprint
    and @look is none
}

// What it takes to come back to this round. It's none if that's answered, or only on show.
pub fn Round.as_waiting(self) -> Waiting? {
  claim (result is none) == (@look is none or @stage is :flooding(_))
  claim if result is some(left) {
    left.order == @maze.order
      and left.seed == @seed
      and left.look == @look
      and left.fingerprint == @maze.fingerprint()
      and (left.seen == :nothing) == (@stage == :sprouting)
      and (left.seen == :whole) == (@stage == :misted)
  }

  seen: Seen = match @stage {
    :sprouting => :nothing
    :standing | :spoiled => :part
    :misted => :whole
    :flooding(_) => return none
  }

  look = try @look
  Waiting { order: @maze.order, seed: @seed, look, fingerprint: @maze.fingerprint(), seen }
}

// Picks up a round that was left. This is none if that interrupted its look, since a maze stands
// just once and for all of its time. It's none too if the seed no longer gives that maze.
pub fn Round.resume(left: Waiting) -> Round? {
  claim (result is not none)
    == (left.seen != :part and grow(left.order, left.seed).fingerprint() == left.fingerprint)
  claim if result is some(round) { round.as_waiting() == left and round.time_in_stage == 0 }

  stage: Stage = match left.seen {
    :nothing => :sprouting
    :part => return none
    :whole => :misted
  }

  maze = grow(left.order, left.seed)
  if maze.fingerprint() != left.fingerprint { return none }
  Round { maze, seed: left.seed, look: left.look, stage }
}

// A round that's left before or after its look comes back as it was. No other comes back at all, so
// leaving never gives a second look, nor has an answer scored by a look that was cut short.
pub proof fn comes_back_as_it_was(round: Round, left: Waiting) {
  require round.as_waiting() == left
  claim if Round.resume(left) returns resumed {
    (resumed is not none) == (round.stage is :sprouting | :misted)
  }

  claim if Round.resume(left) is some(again) {
    identical(again.maze, round.maze)
      and again.seed == round.seed
      and again.look == round.look
      and again.stage == round.stage
  }
}

// This is for the proof below, since a claim can't edit a round.
fn answer_to(take round: Round, gate: Side) -> Trial? { round.open(gate) }

// The score and the replay come from the answer, so they're just as if the player had stayed.
pub proof fn is_answered_as_if_never_left(round: Round, left: Waiting, gate: Side) {
  require round.as_waiting() == left and round.stage == :misted
  claim if Round.resume(left) is some(again)
      and answer_to(again, gate) returns answer
      and answer_to(round, gate) returns if_stayed {
    answer is not none and answer == if_stayed
  }
}

// `gap` is the time since the last frame.
pub fn Round.advance(edit self, gap: u32) {
  // There's only one look, and a maze doesn't mist over until all of it has been given.
  claim if old @stage is not :sprouting | :standing { @stage == old @stage }
  claim if old @stage == :standing {
    @stage is :misted | :spoiled
      or (@stage == :standing and @time_in_stage == old @time_in_stage + gap)
  }

  claim if @stage == :misted and old @stage != :misted {
    old @stage == :standing and @look is some(look) and old @time_in_stage + gap >= look
  }

  // The look's clock starts from 0, and a gap of over half a second in it spoils the round.
  claim if old @stage == :sprouting {
    @stage == :sprouting or (@stage == :standing and @time_in_stage == 0)
  }

  claim if old @stage == :standing { (@stage == :spoiled) == (@look is not none and gap > 500) }

  time = @time_in_stage + gap
  match (@stage, @look) {
    (:sprouting, _) | (:standing, some(_)) if gap > longest_gap => @interrupt()
    (:sprouting, _) if time >= sprouting_time => @enter(:standing)
    (:standing, some(look)) if time >= look => @enter(:misted)
    else => @time_in_stage = time
  }
}

// The player has lost sight of the field. If the look hasn't begun, the corn starts again.
pub fn Round.interrupt(edit self) {
  claim @stage == if old @stage == :standing and @look is not none { :spoiled } else { old @stage }

  match (@stage, @look) {
    (:sprouting, _) => @enter(:sprouting)
    (:standing, some(_)) => @enter(:spoiled)
    else => {}
  }
}

fn Round.enter(edit self, stage: Stage) {
  proved require @stage is :sprouting | :standing or stage is :flooding(_)

  @stage = stage
  @time_in_stage = 0
}

pub fn Round.can_open_gate(self) -> Bool {
  if @look is none { @stage != :sprouting } else { @stage == :misted }
}

// Lets the water in, and returns the answer if it's one that counts.
pub fn Round.open(edit self, gate: Side) -> Trial? {
  claim (result is not none) == (old @stage == :misted and @look is not none)
  claim if result is some(trial) {
    @stage == :flooding(gate)
      and trial.gate == gate
      and trial.order == @maze.order
      and trial.seed == @seed
      and trial.look == @look
      and trial.picked == @maze.layout.rank(gate)
      and trial.traits() == @maze.traits()
      and trial.fingerprint == @maze.fingerprint()
      and trial.is_right() == @maze.water_from(gate).has(@maze.layout.scarecrow)
  }

  // So long as the grower stays as it is, the answer's replay is this very maze.
  claim if result is some(trial) and Round.replay(trial) returns replay {
    replay is some(again) and identical(again.maze, @maze)
  }

  claim if result is none and @look is not none { identical(self, old self) }

  if not @can_open_gate() { return none }
  @enter(:flooding(gate))
  Trial(@maze, @seed, try @look, gate)
}

// How many paces the water has to run before it shows whether this gate is right.
pub fn Round.paces_to_settle(self, gate: Side) -> Int {
  if gate == @maze.right_gate { return @maze.route.size - 1 }
  @maze.water_from(gate).values().map(arrival => arrival.paces).max() else panic("Nothing is wet.")
}

pub data Verdict { gate: Side, is_right: Bool, age: Int }

// This is none until the water has reached the scarecrow, or the last of its dead ends.
pub fn Round.verdict(self) -> Verdict? {
  claim if result is some(verdict) {
    @stage == :flooding(verdict.gate)
      and verdict.is_right == @maze.water_from(verdict.gate).has(@maze.layout.scarecrow)
  }

  :flooding(gate) = @stage else return none
  age = @time_in_stage - clearing_time - @paces_to_settle(gate) * time_per_pace
  if age < 0 { return none }
  Verdict { gate, is_right: gate == @maze.right_gate, age }
}
