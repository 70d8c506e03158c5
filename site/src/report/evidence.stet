// The answers behind the estimate, by kind of maze and by how near the picked gate was.
import fields
import extra/data_table { column }
import ../rules/game { Trial }
import ../rules/layout { Rank }
import ../rules/recipe { Recipe }
import ../words { seconds }

// The routes of one kind needn't all have the same counts. Its row is sorted by the fewest.
data Kind {
  paces: Int,
  bends: Int,
  forks: Int,
  most_paces: Int,
  most_bends: Int,
  played: Int,
  right: Int,
  look: F64,
}

Kind is fields.Fields

fn kinds(trials: [Trial]) -> List<Kind> {
  var groups = Map<Recipe, List<Trial>>()
  for trial in trials { groups.get_or_insert(trial.order.recipe, []).push(trial) }

  groups.keys()
    .sorted_by(recipe => (recipe.is_long, recipe.is_twisty, recipe.is_forked))
    .map(recipe => kind_of(groups[recipe]))
}

fn kind_of(group: [Trial]) -> Kind {
  paces = group.map(trial => trial.traits().paces).sorted()
  bends = group.map(trial => trial.traits().bends).sorted()
  Kind {
    paces: paces[0],
    bends: bends[0],
    forks: group[0].traits().forks,
    most_paces: paces[group.size - 1],
    most_bends: bends[group.size - 1],
    played: group.size,
    right: group.count(trial => trial.is_right()),
    look: F64(group.sum(trial => Int(trial.look))) / F64(group.size),
  }
}

fn span(fewest: Int, most: Int) -> Text {
  if fewest == most { "{most}" } else { "{fewest}–{most}" }
}

const columns = [
  column("paces", "Paces", numeric: true),
  column("bends", "Bends", numeric: true),
  column("forks", "Forks", numeric: true),
  column("look", "Look", numeric: true),
  column("right", "Right", numeric: true),
]

pub view Kinds(trials: [Trial]) {
  live table = data_table.table(
    kinds(trials),
    kind => "{kind.paces} {kind.bends} {kind.forks}",
    columns,
    is_paged: false,
  )

  <section class="kinds">
    <h2>"The eight kinds of maze"</h2>
    <p class="muted">
      "Each kind came up equally often. The look is the mean of those that you had."
    </p>
    <data_table.Table table={@table} label="Kinds of maze" cards={false}>
      view cell(kind, field) {
        match field {
          "paces" => "{span(kind.paces, kind.most_paces)}"
          "bends" => "{span(kind.bends, kind.most_bends)}"
          "look" => "{seconds(kind.look)}"
          "right" => "{kind.right} of {kind.played}"
          else => "{@table.cell_text(kind, field)}"
        }
      }
    </data_table.Table>
  </section>
}

table rank_name(rank: Rank) -> Str {
  :nearest  => "Nearest"
  :second   => "Second"
  :third    => "Third"
  :farthest => "Farthest"
}

pub view Picks(trials: [Trial]) {
  <section class="picks">
    <h2>"Did the nearest gate tempt you?"</h2>
    <p class="muted">
      "The gate nearest the scarecrow was right {trials.count(trial => trial.order.rank == :nearest)} "
      "times, and so was each of the others. This is how often you picked them."
    </p>
    <dl class="tally">
      for rank in Rank.all {
        <div>
          <dt>{rank_name(rank)}</dt><dd>"{trials.count(trial => trial.picked == rank)}"</dd>
        </div>
      }
    </dl>
  </section>
}
