// The panel beside the field during a game.
import browser
import ./play
import ./rules/game { Trial, rounds_per_game }
import ./words { route_summary, seconds }

live trials = play.logbook.latest_trials()
live is_answered = play.round.stage is :flooding(_)
live maze_number = @trials.size + Int(not @is_answered)

// An answer is recorded at once, but it isn't shown until the water has settled it.
live is_unsettled = @is_answered and play.verdict is none
live settled = @trials[..@trials.size - Int(@is_unsettled)].list()

pub view Playing() {
  // `autofocus` would scroll to the button, and in a low window that takes the field out of view.
  task focus_next_maze {
    run while play.can_go_on

    await next_draw()
    document.element("button#next-maze").focus(prevent_scroll: true)
  }

  <header class="progress">
    <h1>"Maze {@maze_number} " <em>"of {rounds_per_game}"</em></h1>
    <Cob trials={@settled}/>
    <dl class="tally">
      <div><dt>"Right"</dt><dd>"{@settled.count(trial => trial.is_right())}"</dd></div>
      <div><dt>"In a row"</dt><dd>"{game.streak(@settled)}"</dd></div>
      if play.round.look is some(look) {
        <div><dt>"This look"</dt><dd>{seconds(F64(look))}</dd></div>
      }
    </dl>
  </header>
  <div class="prompt" role="status"><Prompt/></div>
  <button
    id="next-maze"
    class="primary large"
    disabled={not play.can_go_on}
    on.click={play.go_on()}
  >
    if play.logbook.unfinished is none { "See your report" } else { "Next maze" }
    <kbd aria-hidden="true">"Space"</kbd>
  </button>
}

// Nothing here changes when the corn springs up, since that would pull the eye off the maze.
view Prompt() {
  match (play.round.stage, play.verdict) {
    (:sprouting | :standing, _) => {
      <h2>"Eyes on the scarecrow"</h2>
      <p>"Follow its path out to a gate before the mist comes."</p>
    }
    (:misted, _) => {
      <h2>"Which gate?"</h2>
      <p>"Take your time, and guess if you have to."</p>
    }
    (:spoiled, _) => {
      <h2>"That look was interrupted"</h2>
      <p>"It doesn't count, and a new maze will take its place."</p>
    }
    (:flooding(gate), none) => <h2>"Opening the {gate.name} gate…"</h2>
    (:flooding(_), some(verdict)) => {
      maze = play.round.maze
      if verdict.is_right {
        <h2 class="right">"You found the scarecrow!"</h2>
      } else {
        <h2 class="wrong">"A dead end. It was {maze.right_gate.name}."</h2>
      }
      <p>"The route had {route_summary(maze.traits())}."</p>
    }
  }
}

// The game's progress, as an ear of corn that has a kernel for each round.
view Cob(trials: [Trial]) {
  <div class="cob" role="img" aria-label="{trials.size} of {rounds_per_game} mazes answered">
    for i in 0..rounds_per_game {
      is_right = trials.get(i)?.is_right()
      <span class.right={is_right == true} class.wrong={is_right == false}></span>
    }
  </div>
}
