// The page's two questions, which it asks before it drops any answers.
import widgets/dialog
import ./play
import ./players
import ./rules/game { Trial }
import ./rules/roster { Id, Player }
import ./saves

// This asks only if there are answers to lose.
pub fn start_game() {
  if not play.catch_up() { return }
  player = saves.player.id
  if play.try_start(player, given_up: []) { return }
  await unless_forgotten(player, () => await ask_to_start(player))
}

// This asks again if another tab has played while the question was open.
fn ask_to_start(player: Id) {
  loop {
    answers = play.logbook.at_stake()
    if not await agrees_to_lose(answers) { return }
    if play.try_start(player, given_up: answers) { return }
  }
}

fn agrees_to_lose(answers: List<Trial>) -> Bool {
  claim not result or dialog.confirm returned true

  detail = "You'll lose the {answers.size.with_noun("answer", "answers")} in your unfinished game."
  await dialog.confirm("Start a new game?", detail, accept: "New game")
}

// The question is about this player, whoever is playing by the time that it's answered.
pub fn ask_to_forget(player: Player) {
  await unless_forgotten(player.id, () => if await agrees_to_forget(player) {
    players.forget(player.id)
  })
}

fn agrees_to_forget(player: Player) -> Bool {
  claim not result or dialog.confirm returned true

  detail = "Their name and all of their games will be removed from this browser."
  await dialog.confirm("Forget {player.name}?", detail, accept: "Forget them", is_destructive: true)
}

// Stops `ask` once the player has been forgotten, which closes its question as if it were
// cancelled.
fn unless_forgotten(player: Id, ask: concurrent fn()) {
  await race(() => await ask(), () => await until not saves.is_listed(player))
}
