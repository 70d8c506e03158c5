// The answers behind the estimate, by kind of maze and by how near the picked gate was.
import fields
import extra/data_table { column }
import ../rules/game { Trial }
import ../rules/layout { Rank }
import ../rules/recipe { Traits }
import ../words { seconds }

data Kind { paces: Int, bends: Int, forks: Int, played: Int, right: Int, look: F64 }
Kind is fields.Fields

fn kinds(trials: [Trial]) -> List<Kind> {
  var groups = Map<Traits, List<Trial>>()
  for trial in trials {
    groups.get_or_insert(trial.order.recipe.traits(), []).push(trial)
  }

  groups
    .map((route, group) => Kind {
      paces: route.paces,
      bends: route.bends,
      forks: route.forks,
      played: group.size,
      right: group.count(trial => trial.is_right()),
      look: F64(group.sum(trial => Int(trial.look))) / F64(group.size),
    })
    .sorted_by(kind => (kind.paces, kind.bends, kind.forks))
}

const columns = [
  column("paces", "Paces", numeric: true),
  column("bends", "Bends", numeric: true),
  column("forks", "Forks", numeric: true),
  column("look", "Look", numeric: true),
  column("right", "Right", numeric: true),
]

pub view Kinds(trials: [Trial]) {
  live table = data_table.table(
    kinds(trials),
    kind => "{kind.paces} {kind.bends} {kind.forks}",
    columns,
    is_paged: false,
  )

  <section class="kinds">
    <h2>"The eight kinds of maze"</h2>
    <p class="muted">
      "Each kind came up equally often. The look is the mean of those that you had."
    </p>
    <data_table.Table table={@table} label="Kinds of maze" cards={false}>
      view cell(kind, field) {
        match field {
          "look" => "{seconds(kind.look)}"
          "right" => "{kind.right} of {kind.played}"
          else => "{@table.cell_text(kind, field)}"
        }
      }
    </data_table.Table>
  </section>
}

table rank_name(rank: Rank) -> Str {
  :nearest  => "Nearest"
  :second   => "Second"
  :third    => "Third"
  :farthest => "Farthest"
}

pub view Picks(trials: [Trial]) {
  <section class="picks">
    <h2>"Did the nearest gate tempt you?"</h2>
    <p class="muted">
      "The gate nearest the scarecrow was right {trials.count(trial => trial.order.rank == :nearest)} "
      "times, and so was each of the others. This is how often you picked them."
    </p>
    <dl class="tally">
      for rank in Rank.all {
        <div>
          <dt>{rank_name(rank)}</dt><dd>"{trials.count(trial => trial.picked == rank)}"</dd>
        </div>
      }
    </dl>
  </section>
}
