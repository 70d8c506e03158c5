// What's on the field, the moves that change it, and how it keeps in step with what's saved.
import storage
import ./rules/field { Side }
import ./rules/game { Game, Trial, streak }
import ./rules/layout { Rank }
import ./rules/logbook { Logbook }
import ./rules/roster { Id }
import ./rules/showing { Showing }
import ./saves
import ./shelf
import ./sound

var showing = welcome()
pub live screen = @showing.screen
pub live round = @showing.round
pub live reported = @showing.game
pub live answers = @reported?.trials else []
pub live replayed = @showing.replayed
pub live is_replay_missing = @showing.is_replay_missing

pub live logbook = saves.logbook
pub live verdict = @round.verdict()
live is_unanswered = @screen == :playing and @round.stage is not :flooding(_)
pub live can_go_on = @screen == :playing and (@verdict is not none or @round.stage == :spoiled)

// What's showing keeps in step with what's saved.
tested claim if @screen == :report { @reported is some(game) and @logbook.finished.has(game) }

tested claim if @screen == :playing { @showing.dealt_to == saves.player.id }

tested claim if @screen == :playing {
  if @round.stage is :flooding(gate) {
    @logbook.latest_trials().last() is some(trial)
      and trial.seed == @round.seed
      and trial.gate == gate
  } else {
    @logbook.unfinished?.next_order() == @round.maze.order
  }
}

// So however the page is left, what's saved of an unanswered round is up to date.
tested claim if @is_unanswered { saves.waiting == @round.as_waiting() }

live other_tabs = storage.watch("", on.outside_change: _ = catch_up())

// Takes in what other tabs have saved. A tab that has been asleep may not have heard of that, so
// this comes before each save too. Returns false if this tab's player has been forgotten.
pub fn catch_up() -> Bool {
  (was_first_visit, was_playing) = (saves.is_first_visit, saves.player.id)
  shelf.check_other_tabs()
  take_up(was_playing)

  // A first visit's Player 1 gives way to whoever another tab has saved, and that's no loss.
  was_first_visit or saves.player.id == was_playing
}

// Reads a player's games from the shelf, and goes home if the player or the games have changed. An
// unanswered round also ends once another tab has shown or replaced its maze.
pub fn take_up(player: Id) {
  (was_playing, was, was_waiting) = (saves.player.id, copy @logbook, copy saves.waiting)
  saves.read_again(player)
  has_same_games = was.finished == @logbook.finished and was.unfinished == @logbook.unfinished
  if saves.player.id != was_playing or not has_same_games { go_home() }
  if @is_unanswered and saves.waiting != was_waiting { go_home() }
}

// Makes a change to a player's newest save. It's none if they're no longer this tab's player.
fn change_logbook<R: Owned>(whose: Id, make_change: pure fn(edit Logbook) -> R) -> R? {
  _ = catch_up()
  saves.change(whose, make_change)
}

fn new_seed() -> u32 {
  claim any Random.below(limit) returned drawn { limit == 1 << 32 and drawn == result }

  u32(Random.below(1 << 32))
}

fn welcome() -> Showing { Showing.welcome(Rank.all[Random.below(4)], new_seed()) }

pub fn advance(gap: u32) {
  (was_settled, was_at) = (@verdict is not none, @round.stage)
  @showing.advance(gap)
  if @screen == :playing and @round.stage != was_at and catch_up() { save_round(@showing) }
  if not was_settled and @screen != :report and @verdict is some(verdict) {
    run = if @screen == :playing { streak(@logbook.latest_trials()) } else { 0 }
    if verdict.is_right { sound.chime(run) } else { sound.thud() }
  }
}

pub fn interrupt() { @showing.interrupt() }

pub fn go_home() {
  if @screen != :welcome { @showing = welcome() }
}

pub fn dismiss_notice() {
  _ = change_logbook(saves.player.id, logbook => logbook.dismiss_notice())
}

// Returns false if that would lose answers other than those `given_up`, or if the player has gone.
// It goes by the newest save, which a tab that has been asleep may not have heard of.
pub fn try_start(player: Id, given_up: [Trial]) -> Bool {
  seed = new_seed()
  has_started = change_logbook(player, logbook => logbook.try_start(seed, given_up)) == true
  if has_started { deal() }
  has_started
}

pub fn open(gate: Side) {
  // The answer goes to the logbook of the player whose maze it was.
  claim before saves.change(whose, _) {
    any Showing.open(opened, _) returned some(_) { opened.dealt_to == whose }
  }

  if not @showing.can_open_gate() { return }
  sound.trickle()
  trial = @showing.open(gate) else return
  player = @showing.dealt_to else panic("An answer's maze is nobody's.")

  // A tab that has been asleep may have a maze from a game that has since been dropped.
  game = copy @logbook.unfinished
  _ = change_logbook(player, logbook => if logbook.unfinished == game { logbook.record(trial) })
}

pub fn go_on() {
  if @can_go_on { deal() }
}

// Picks up the waiting maze, or else deals one. The seed is then new, so a round that's dealt again
// never has a maze that's been seen.
pub fn deal() {
  if not catch_up() { return }
  game = @logbook.unfinished else return show_report()
  player = saves.player.id
  @showing =
    resumed(player, game) else Showing.next_round(game, new_seed(), player, @logbook.finished)
  save_round(@showing)
  if @round.stage == :sprouting { sound.sprout() }
}

fn resumed(player: Id, game: Game) -> Showing? {
  Showing.resume(try saves.read_waiting(player, game), player)
}

// A page may be closed with no warning, so a round is saved at each stage, before that's drawn.
fn save_round(shown: Showing) {
  // It waits for the player who was dealt it.
  claim before saves.keep_waiting(whose, left) {
    whose == shown.dealt_to and left == shown.round.as_waiting()
  }

  if shown.screen == :playing and shown.round.as_waiting() is some(maze) {
    saves.keep_waiting(shown.dealt_to else panic("A maze is nobody's."), maze)
  }
}

pub fn show_report() { show_game(@logbook.finished.size - 1) }

// Puts one of the finished games in the report.
pub fn show_game(position: Int) {
  if @logbook.finished.get(position) is some(game) { @showing.show_report(game) }
}

pub fn replay(index: Int) { @showing.replay(index) }
