import ./recipe { Traits }

// Follows a list of letters, such as "ees" for two paces east and one south.
fn walk(column: Int, row: Int, headings: Str) -> List<Cell> {
  var cells: List<Cell> = [Cell { column, row }]
  for letter in headings.chars {
    side = Side.all.first_where(side => side.name.starts_with("{letter}")) else panic("Not a side.")
    cells.push(cells[cells.size - 1].next(side))
  }

  cells
}

// From the scarecrow, the doorsteps' squared distances are 53, 97, 106 and 74, starting at north.
const sketch = Layout { scarecrow: Cell { column: 6, row: 6 }, offsets: [4, 2, 11, 11] }
const plain = Recipe { is_long: false, is_twisty: false, is_forked: false }
const by_nearest = Order { recipe: plain, rank: :nearest }

const north_trail = "swwsssssseeeeennws"

fn sketched_route() -> List<Cell> { walk(4, 0, north_trail) }

// Each wrong gate has a trail of 16 paces, and the north gate's ends at the scarecrow.
fn sketched_field(west_trail: Str = "eeeeeeeesswwwwww", route: Str = north_trail) -> Field {
  var field = Field()
  field.cut(walk(4, 0, route))
  field.cut(walk(14, 2, "wwwwwsseeeeessss"))
  field.cut(walk(11, 14, "nnnnnnneesssssss"))
  field.cut(walk(0, 11, west_trail))
  field
}

test "gates are ranked by their distance from the scarecrow" {
  expect Side.all.map(gate => sketch.squared_distance(gate)) == [53, 97, 106, 74]
  expect Side.all.map(gate => sketch.rank(gate)) == [:nearest, :third, :farthest, :second]
}

test "a route's paces, bends and forks are counted" {
  var field = sketched_field()
  expect measure(field, sketched_route()) == Traits { paces: 18, bends: 6, forks: 0 }

  // The second of these branches off the first, and not off the route.
  field.cut(walk(2, 3, "eee"))
  field.cut(walk(4, 3, "s"))
  field.cut(walk(2, 7, "s"))
  expect measure(field, sketched_route()) == Traits { paces: 18, bends: 6, forks: 2 }
}

test "a maze that keeps the rules is confirmed" {
  maze = confirm(by_nearest, sketched_field(), sketch) else panic("It was refused.")
  expect maze.right_gate == :north and maze.route == sketched_route()
}

test "a maze is refused if no gate connects, or if two do" {
  expect confirm(by_nearest, Field(), sketch) is none

  var field = sketched_field()
  field.cut(walk(6, 11, "nnnn"))
  expect confirm(by_nearest, field, sketch) is none
}

test "a maze is refused if a wrong gate ends one pace too soon" {
  expect confirm(by_nearest, sketched_field(west_trail: "eeeeeeeesswwwww"), sketch) is none
}

test "a maze is refused if it isn't what was ordered" {
  twisty = Recipe { ..plain, is_twisty: true }
  expect confirm(Order { ..by_nearest, recipe: twisty }, sketched_field(), sketch) is none
  expect confirm(Order { ..by_nearest, rank: :second }, sketched_field(), sketch) is none
}

test "a route may have one extra bend, but not two, and not one too few" {
  routes = ["swwwsssssseeeeeenw", north_trail, "swwwssssseseeeeenw", "swwssssseseeeennws"]
  found =
    routes.map(route => confirm(by_nearest, sketched_field(route: route), sketch)?.traits().bends)
  expect found == [none, 6, 7, none]
}

test "a maze is refused if two gates are equally near" {
  var field = sketched_field()
  field.cut(walk(14, 1, "s"))
  expect confirm(by_nearest, field, sketch) is not none
  expect confirm(by_nearest, field, Layout { ..sketch, offsets: [4, 1, 11, 11] }) is none
}

test "one more gap in any wall, or a gate that has moved, changes a maze's fingerprint" {
  fingerprint = confirm(by_nearest, sketched_field(), sketch)?.fingerprint()
  var field = sketched_field()
  field.cut(each(walk(0, 0, "e"), walk(0, 0, "s"), walk(14, 1, "s"), walk(14, 14, "w")))
  expect (confirm(by_nearest, field, sketch) else panic("It was refused.")).fingerprint()
    != fingerprint

  field = sketched_field()
  field.cut(walk(14, 2, "s"))
  [here, moved] = [2, 3].map(east => {
    confirm(by_nearest, field, Layout { ..sketch, offsets: [4, east, 11, 11] })?.fingerprint()
  }) else panic("There aren't two.")

  expect here is not none and moved is not none and here != moved
}
