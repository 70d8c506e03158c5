// The player's finished games, as a chart of their speeds and a list to pick one from.
import fields
import extra/data_table { column }
import ../rules/findings
import ../rules/game { Game, rounds_per_game }
import ../words { game_name }

// `position` is among the games that are kept, oldest first.
data Summary { key position: Int, name: Text, number: Int?, right: Int, speed: F64? }

Summary is fields.Fields

fn summaries(games: [Game]) -> List<Summary> {
  List.filled_by(games.size, position => Summary {
    position,
    name: game_name(games[position]),
    number: games[position].number,
    right: games[position].trials.count(trial => trial.is_right()),
    speed: findings.speed(games[position]),
  })
}

fn speed_text(summary: Summary) -> Text { summary.speed?.to_fixed(1) else "No speed" }

const columns = [
  column("name", "Game", sortable: false),
  column("right", "Right", sortable: false, numeric: true),
  column("speed", "Paces a second", sortable: false, numeric: true),
]

pub view History(games: [Game], picked: Game, on.pick: Int) {
  live oldest_first = summaries(games)
  live table = data_table.table(
    @oldest_first.reversed(),
    summary => "{summary.position}",
    columns,
    is_paged: false,
  )

  <section class="history">
    <h2>"Your games"</h2>
    <Chart summaries={@oldest_first}/>
    <data_table.Table table={@table} label="Your games" cards={false}>
      view cell(summary, field) {
        match field {
          "name" => {
            <button
              class="link row-link"
              aria-current={games.get(summary.position) == picked}
              on.click={on.pick(summary.position)}
            >
              {summary.name}
            </button>
          }
          "right" => "{summary.right} of {rounds_per_game}"
          else => "{speed_text(summary)}"
        }
      }
    </data_table.Table>
  </section>
}

view Chart(summaries: [Summary]) {
  live speeds = summaries.filter_map(summary => summary.speed)
  live fastest = @speeds.max() else 1.0
  live in_words = summaries.map(summary => "{summary.name}: {speed_text(summary)}").join(", ")

  <figure class="speeds">
    <div class="chart" role="img" aria-label="Speeds, oldest first. {@in_words}">
      for summary in summaries {
        <div class="slot">
          if summary.speed is some(speed) {
            <div class="bar" style.height="{100.0 * speed / @fastest}%">
              <small>{speed_text(summary)}</small>
            </div>
          }
          if summary.number is some(number) { <small class="game">"{number}"</small> }
        </div>
      }
    </div>
    <figcaption class="muted">
      "Luck alone moves one game's speed by about a quarter. Pick a game to look back at it."
    </figcaption>
  </figure>
}
