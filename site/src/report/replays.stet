// A bar for each round of the game in the report. Picking one puts its maze back on the field.
import icons { Icon }
import ../play
import ../rules/game { Trial }
import ../words { route_summary, seconds }

pub view Replays(trials: [Trial]) {
  live longest = trials.map(trial => trial.look).max() else 1

  // Any gate can be tried in a replay, and the marks are red after a wrong one.
  live has_red_crosses = not play.is_replay_missing
    and play.round.stage is :flooding(gate)
    and gate != play.round.maze.right_gate
    and play.round.maze.order.recipe.is_forked

  <section class="replays" aria-label="Replays">
    <div class="looks" role="group" aria-label="Mazes">
      for i, trial in trials key i {
        <button
          class="plain"
          class.wrong={not trial.is_right()}
          aria-label="Maze {i + 1}, {seconds(F64(trial.look))}, {if trial.is_right() { "right" } else { "wrong" }}"
          aria-pressed={play.replayed == i}
          on.click={play.replay(i)}
        >
          <span style.height="{100.0 * F64(trial.look) / F64(@longest)}%"></span>
        </button>
      }
    </div>
    if trials.get(play.replayed) is some(trial) {
      <div class="caption">
        <p role="status">{caption(play.replayed + 1, trial)}</p>
        <Step
          label="Earlier maze"
          icon={icons.chevron_left}
          to={(play.replayed - 1).floor_mod(trials.size)}
        />
        <Step label="Later maze" icon={icons.chevron_right} to={(play.replayed + 1) % trials.size}/>
      </div>
    }
    if @has_red_crosses {
      <small class="crosses">
        "Each red cross marks a dead end that forks off the dotted route."
      </small>
    }
    <small class="muted">
      "Pick a bar to replay its maze. Tall ones were long looks, and striped ones were misses."
    </small>
  </section>
}

// This takes the field's place.
pub view MissingReplay() {
  <div class="stage missing" role="status">
    <h2>"This maze can't be shown"</h2>
    <p>"It was grown by an earlier version of the game. Your answer still counts."</p>
  </div>
}

// The bars are too thin for a finger, so there are these buttons too.
view Step(label: Str, icon: icons.Drawing, to: Int) {
  <button class="icon" aria-label={label} on.click={play.replay(to)}><Icon name={icon}/></button>
}

fn caption(number: Int, trial: Trial) -> Text {
  outcome = if trial.is_right() { "which was right" } else { "which was a dead end" }
  "Maze {number} had {route_summary(trial.traits())}. "
    + "After {seconds(F64(trial.look))} you picked {trial.gate.name}, {outcome}."
}
