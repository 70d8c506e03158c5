// What the game has learned about the player's eye.
import ../play
import ../rules/findings { Findings }
import ../rules/game { Game }
import ../welcome { start_over }
import ../words { seconds }
import ./costs { Costs, Speed }
import ./evidence { Kinds, Picks }

pub view Report(latest: Game) {
  live found = findings.findings(latest.trials)

  // The focus starts here and not on a button, so that one more press of Space can't lose the
  // report.
  <article class="findings" tabindex="-1" autofocus aria-label="Your report">
    if @found.estimate is some(estimate) {
      <Speed estimate={estimate}/>
      <Score found={@found}/>
      <Costs estimate={estimate}/>
    } else {
      <hgroup>
        <h1>"The mist " <em>"kept its secrets"</em></h1>
        <p class="lead">
          "Guessing gets about one maze in four, and this score is too close to that to time your "
          "eye. Try starting at the scarecrow, and following its path outward."
        </p>
      </hgroup>
      <Score found={@found}/>
    }
    <div class="actions">
      <button class="primary large" on.click={await start_over()}>"Play again"</button>
    </div>
    <Picks trials={latest.trials}/>
    <Kinds trials={latest.trials}/>
  </article>
}

view Score(found: Findings) {
  <dl class="tally score">
    <div><dt>"Right"</dt><dd>"{found.right} of {found.answered}"</dd></div>
    <div><dt>"Best run"</dt><dd>"{found.best_streak}"</dd></div>
    if found.shortest_right_look is some(look) {
      <div><dt>"Quickest find"</dt><dd>{seconds(F64(look))}</dd></div>
    }
  </dl>
}
