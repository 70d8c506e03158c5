// The mazes that today's seeds grow, and their fingerprints. Saved answers rely on both. If one of
// these tests fails, players' replays have turned into "This maze can't be shown", so don't paste
// in the new values unless that's what you intend.
import crc { crc32 }
import ./field { Cell, Side }
import ./grower { grow }
import ./layout { Rank }
import ./lot { Lot, draw }
import ./maze { Maze, Order }
import ./recipe { Recipe }

// The corn is # and the scarecrow is S. This doesn't use the fingerprint, so a slip in that can be
// told from a slip in the grower.
fn drawing(maze: Maze) -> Text {
  var marks = List.filled(31, List.filled(31, "#"))
  for row in 0..15 {
    for column in 0..15 {
      cell = Cell { column, row }
      marks[2 * row + 1][2 * column + 1] = if cell == maze.layout.scarecrow { "S" } else { "." }
      for other in maze.field.exits(cell) {
        marks[row + other.row + 1][column + other.column + 1] = "."
      }
    }
  }

  for gate in Side.all {
    (inside, outside) = (maze.layout.entrance(gate), maze.layout.doorstep(gate))
    marks[inside.row + outside.row + 1][inside.column + outside.column + 1] = "."
  }

  marks.map(row => row.join("")).join("\n")
}

// For each of the 32 pairs of a start and a gate, the first seed that draws it.
fn seed_for_each_lot() -> List<u32> {
  var seeds = Map<Lot, u32>()
  for seed in 0..1000 { _ = seeds.get_or_insert(draw(u32(seed)), u32(seed)) }
  expect seeds.size == 32
  seeds.values()
}

// A maze of one kind for each rank of gate and each lot.
fn mazes_of(recipe: Recipe) -> List<Maze> {
  Rank.all.flat_map(rank => seed_for_each_lot().map(seed => grow(Order { recipe, rank }, seed)))
}

const hard = Order {
  recipe: Recipe { is_long: true, is_twisty: true, is_forked: true },
  rank: :third,
}

test "the largest seed grows this maze, which has this fingerprint" {
  maze = grow(hard, 4294967295)
  expect drawing(maze) == """
    #######################.#######
    #.#.........#.#.......#.#.....#
    #.###########.#.###.###.#####.#
    #.#.........#.#.#.#...#.#...#.#
    #.#.#######.#.#.#.#####.###.#.#
    #.#.#.....#.#.#.#.........#...#
    #.#.#####.###.###########.#####
    #...#.........#.......#.#.#....
    ###.#.#######.#.#######.#.#.###
    #.#.#.#.....#.#...#.#...#.#.#.#
    #.#.#.#.###.#.#.#.#.#####.#.###
    #.#.#.#.#...#.#.#.#.....#.#...#
    ###.#.#.#####.#.#.#####.#.###.#
    #...#.#.#.#S..#.#.........#...#
    #.###.#.#######.###########.###
    #.#.#.#.................#.#.#.#
    #.###.#################.#.#.#.#
    #...#.....#.#.........#.#.#.#.#
    ###.#####.#.#############.#.#.#
    #.#.....#.#...........#...#...#
    #.#####.#.###########.#####.###
    #.....#.#.....#...#...#.......#
    #####.#.#.###.#####.#.#.#####.#
    ......#.#...#.....#.#.#.....#.#
    #####.#.###.#######.#.#######.#
    #.#.#.#.#.#.#.#.#...#.#.....#.#
    #.#.#.#.#.#.#.#######.#######.#
    #.#.#.#.#.#.#...#...#.........#
    #.#.#.#.#.#.###.#.#.#####.#####
    #.#.......#.......#.#...#.....#
    ###################.###########
    """

  // This was worked out from the drawing, by zlib. Each cell, row by row, gives a byte for the
  // scarecrow, and then one for a gap to its north, east, south and west.
  expect maze.fingerprint() == 480707730
}

// Each row has a kind of maze, a checksum of its 128 drawings, and the sum of their fingerprints.
test "every order can be grown with every start and gate, and its maze is what it was" {
  set_time_limit(120s)
  (is_long, is_twisty, is_forked, drawings, fingerprints) = each(
    (false, false, false, 2361439862, 288991660924),
    (false, false, true, 700118986, 284865859430),
    (false, true, false, 1324212816, 279156913998),
    (false, true, true, 3702883986, 277766063676),
    (true, false, false, 860065733, 262857770612),
    (true, false, true, 779637108, 290047298742),
    (true, true, false, 2096957374, 247731592347),
    (true, true, true, 1988582361, 263256028598),
  )
  mazes = mazes_of(Recipe { is_long, is_twisty, is_forked })
  expect crc32(0, mazes.map(maze => drawing(maze)).join("\n")) == drawings
  expect mazes.sum(maze => Int(maze.fingerprint())) == fingerprints
}
