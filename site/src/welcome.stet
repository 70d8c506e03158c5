// The first screen, beside a maze to practice on.
import ./play

pub view Welcome() {
  <hgroup>
    <h1>"One Look" <br/> <em>"at the Maze"</em></h1>
    <p class="lead">"Only one gate reaches the scarecrow. How fast can your eye find it?"</p>
  </hgroup>
  <p class="hint" role="status">
    match play.round.verdict() {
      none => "This maze will wait for you. Pick a gate to flood it."
      some(verdict) if verdict.is_right => "Yes! The {verdict.gate.name} gate reaches the scarecrow."
      some(verdict) => "The {verdict.gate.name} gate is a dead end. The red dots show the way."
    }
  </p>
}
