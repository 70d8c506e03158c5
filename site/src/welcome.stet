// The first screen, beside a maze to practice on.
import ./play
import ./rules/game { rounds_per_game }

pub view Welcome() {
  <hgroup>
    <h1>"One Look" <br/> <em>"at the Maze"</em></h1>
    <p class="lead">"Only one gate reaches the scarecrow. How fast can your eye find it?"</p>
  </hgroup>
  <p class="hint" role="status">
    match play.verdict {
      none => "This maze will wait for you. Pick a gate to flood it."
      some(verdict)
        if verdict.is_right => "Yes! The {verdict.gate.name} gate reaches the scarecrow."
      some(verdict) => "The {verdict.gate.name} gate is a dead end. The red dots show the way."
    }
  </p>
  <ol class="steps">
    <li><strong>"Look."</strong> " In the game, a maze stands for just a moment."</li>
    <li>
      <strong>"Choose."</strong> " When the mist is down, pick a gate or press its arrow key."
    </li>
    <li>
      <strong>"Learn."</strong>
      " The better you do, the shorter the looks. At the end, see what a bend and a fork cost you."
    </li>
  </ol>
  <button class="primary large" autofocus on.click={play.start()}>"Start"</button>
  <p class="muted footnote">"{rounds_per_game} mazes, in about four minutes"</p>
}
