// What the game has learned about the player's eye.
import ./play

pub view Report() {
  <h1>"{play.logbook.latest_trials().count(trial => trial.is_right())} of 32 right"</h1>
  <button class="primary large" on.click={play.start()}>"Play again"</button>
}
