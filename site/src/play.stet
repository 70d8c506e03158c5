// What's on the field, and the moves that change it.
import storage
import ./rules/estimate { next_look }
import ./rules/field { Side }
import ./rules/findings
import ./rules/game { streak }
import ./rules/layout { Rank }
import ./rules/logbook { Logbook }
import ./rules/maze { Order }
import ./rules/recipe { Recipe }
import ./rules/round { Round }
import ./sound

pub type Screen = welcome | playing | report

pub var screen = Screen.welcome
pub var round = sample()

// Which of the latest game's rounds is on the field, beside the report.
pub var replayed = 0

// If that round's maze can't be grown again, `round` still has some other maze, which mustn't show.
var has_replay = false
pub live is_replay_missing = @screen == :report and not @has_replay

// If another tab plays, what this one is showing is out of date.
live saved = storage.slot("logbook", Logbook(), on.outside_change: go_home())
pub live logbook = @saved.value

pub live verdict = @round.verdict()
pub live can_go_on = @screen == :playing and (@verdict is not none or @round.stage == :spoiled)

fn new_seed() -> u32 { u32(Random.below(1 << 32)) }

// A maze to look at for as long as you like.
fn sample() -> Round {
  recipe = Recipe { is_long: true, is_twisty: true, is_forked: true }
  Round(Order { recipe, rank: Rank.all[Random.below(4)] }, new_seed(), none)
}

pub fn advance(gap: u32) {
  was_settled = @verdict is not none
  @round.advance(gap)
  if not was_settled and @screen != :report and @verdict is some(verdict) {
    run = if @screen == :playing { streak(@logbook.latest_trials()) } else { 0 }
    if verdict.is_right { sound.chime(run) } else { sound.thud() }
  }
}

pub fn go_home() {
  if @screen == :welcome { return }
  @screen = :welcome
  @round = sample()
}

pub fn forget() {
  @saved.set(Logbook())
  go_home()
}

pub fn start() {
  seed = new_seed()
  @saved.change(logbook => logbook.start(seed))
  deal()
}

pub fn open(gate: Side) {
  if not @round.can_open_gate() { return }
  sound.trickle()
  if @round.open(gate) is some(trial) { @saved.change(logbook => logbook.record(trial)) }
}

pub fn go_on() {
  if @can_go_on { deal() }
}

// The seed is new each time, so a round that's dealt again never has a maze that's been seen.
pub fn deal() {
  game = @logbook.unfinished else return show_report()
  order = game.next_order() else panic("An unfinished game has no rounds left.")
  @round = Round(order, new_seed(), next_look(game.trials, order.recipe))
  @screen = :playing
  sound.sprout()
}

pub fn show_report() {
  trials = @logbook.finished.last()?.trials else return
  replay(findings.worst_miss(trials))
  @screen = :report
}

pub fn replay(index: Int) {
  trial = @logbook.finished.last()?.trials.get(index) else return
  again = Round.replay(trial)
  @has_replay = again is not none
  if again is some(round) { @round = round }
  @replayed = index
}
