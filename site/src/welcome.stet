// The first screen, beside a maze to practice on.
import ./play
import ./questions { start_game }
import ./rules/game { rounds_per_game }
import ./saves

live answered = play.logbook.unfinished?.trials.size else 0

pub view Welcome() {
  <hgroup>
    <h1>"One Look " <br/> <em>"at the Maze"</em></h1>
    <p class="lead">"Only one gate reaches the scarecrow. How fast can your eye find it?"</p>
  </hgroup>
  if play.logbook.has_notice { <Notice/> }
  <p class="hint" role="status">
    match play.verdict {
      none => "This maze is just for practice. Pick a gate to flood it."
      some(verdict)
        if verdict.is_right => "Yes! The {verdict.gate.name} gate reaches the scarecrow."
      some(verdict) => "The {verdict.gate.name} gate is a dead end. The red dots show the way."
    }
  </p>
  <ol class="steps">
    <li><strong>"Look."</strong> " In the game, a maze stands for just a moment."</li>
    <li>
      <strong>"Choose."</strong> " When the mist is down, pick a gate or press its arrow key."
    </li>
    <li>
      <strong>"Learn."</strong>
      " The better you do, the shorter the looks. At the end, see what a bend and a fork cost you."
    </li>
  </ol>
  <div class="actions">
    if @answered > 0 or saves.waiting is not none {
      <button class="primary large" autofocus on.click={play.deal()}>
        "Go on from maze {@answered + 1}"
      </button>
      <button on.click={await start_game()}>"Start over"</button>
    } else {
      <button class="primary large" autofocus on.click={await start_game()}>"Start"</button>
    }
    if not play.logbook.finished.is_empty() {
      <button on.click={play.show_report()}>"See your last report"</button>
    }
    <p class="muted footnote">"{rounds_per_game} mazes, in about four minutes"</p>
  </div>
}

view Notice() {
  <div class="notice">
    <p role="alert">"At least one saved game couldn't be read, and has been left out."</p>
    <button on.click={play.dismiss_notice()}>"OK"</button>
  </div>
}
