// What the game has learned about the player's eye.
import widgets/tabs
import ../play
import ../questions { ask_to_forget, start_game }
import ../rules/findings { Findings }
import ../rules/game { Game }
import ../saves
import ../words { game_name, seconds }
import ./costs { Costs, Speed }
import ./evidence { Kinds, Picks }
import ./history { History }

type Scope = picked | pooled

// `picked` is one of the player's `games`, and has a tab to itself.
pub view Report(games: [Game], picked: Game) {
  var scope = Scope.picked
  live counted: List<Game> = if @scope == :pooled { games } else { [picked] }
  live trials = @counted.flat_map(game => game.trials)

  // The list is far below the figures that it changes.
  fn pick(position: Int) {
    play.show_game(position)
    @scope = :picked
    Window.scroll_to("top")
  }

  // The focus starts here and not on a button, so that one more press of Space can't lose the
  // report.
  <article class="findings" tabindex="-1" autofocus aria-label="Your report">
    if games.size > 1 {
      <tabs.Tabs
        id="scope"
        aria-label="Games to count"
        items={Scope.all}
        selected={@scope}
        on.select={@scope = value}
      >
        view label(choice) {
          match choice {
            :picked if picked == games.last() => "Latest game"
            :picked => "{game_name(picked)}"
            :pooled => "Last {games.size} games"
          }
        }
      </tabs.Tabs>
      <tabs.Panel id="scope" class="findings"><Results games={@counted}/></tabs.Panel>
      <History games={games} picked={picked} on.pick={pick(value)}/>
    } else {
      <Results games={@counted}/>
    }
  </article>

  // On a phone, the replays come between these two parts.
  <div class="findings evidence">
    <Picks trials={@trials}/>
    <Kinds trials={@trials}/>
    <footer>
      <small class="muted">"Your games are kept only in this browser."</small>
      <button class="ghost small" on.click={await ask_to_forget(saves.player)}>
        "Forget my games"
      </button>
    </footer>
  </div>
}

view Results(games: [Game]) {
  live trials = games.flat_map(game => game.trials)
  live found = findings.findings(games)

  if @found.estimate is some(estimate) {
    <Speed estimate={estimate} route={findings.average_route(@trials)}/>
  } else {
    <Guessed/>
  }
  <Score found={@found}/>
  if @found.estimate is some(estimate) { <Costs estimate={estimate}/> }
  <button class="primary large" on.click={await start_game()}>"Play again"</button>
}

view Guessed() {
  <hgroup>
    <h1>"The mist " <em>"kept its secrets"</em></h1>
    <p class="lead">
      "Guessing gets about one maze in four, and this score is too low to time your eye by. "
      "Try starting at the scarecrow, and following its path outward."
    </p>
  </hgroup>
}

view Score(found: Findings) {
  <dl class="tally score">
    <div><dt>"Right"</dt><dd>"{found.right} of {found.answered}"</dd></div>
    <div><dt>"Best run"</dt><dd>"{found.best_streak}"</dd></div>
    if found.shortest_right_look is some(look) {
      <div><dt>"Quickest find"</dt><dd>{seconds(F64(look))}</dd></div>
    }
  </dl>
}
