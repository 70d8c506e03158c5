// Reads a maze back from the canvas's pixels, as a player does. It uses none of the page's rules.
import test_tabs { BrowserTab, TestColor, css }

pub type Spot = (Int, Int)

// `steps` has each pair of neighboring cells that there's no corn between, both ways round.
pub data Sight { scarecrow: Spot, gates: Map<Text, Spot>, steps: Set<(Spot, Spot)> }

pub data Canvas { tab: BrowserTab, pixels_per_cell: F64 }

// The canvas is 15 cells across, with a verge of 1.6 on each side.
pub fn canvas_of(tab: BrowserTab) -> Canvas {
  Canvas { tab, pixels_per_cell: tab.bounding_box(css("canvas")).width / 18.2 }
}

// The color at an offset from the middle of a cell.
pub fn Canvas.color(self, spot: Spot, right: F64 = 0.0, down: F64 = 0.0) -> TestColor {
  (x, y) = (F64(spot.0) + right + 2.1, F64(spot.1) + down + 2.1)
  @tab.color_at(css("canvas"), x * @pixels_per_cell, y * @pixels_per_cell)
}

pub fn all_spots() -> List<Spot> { List.filled_by(225, i => (i % 15, i / 15)) }

// Cobs are as red as the earth is, but have much less blue.
fn is_earth(color: TestColor) -> Bool { color.r > color.g + 15 and color.b > 105 }

// This looks at three points across the gap, since one may be behind a leaf or the scarecrow's hat.
fn Canvas.is_open(self, spot: Spot, right: Int, down: Int) -> Bool {
  (x, y) = (F64(right), F64(down))
  colors = [-0.14, 0.0, 0.14].map(aside => @color(spot, x * 0.5 + y * aside, y * 0.5 + x * aside))
  colors.count(color => is_earth(color)) >= 2
}

pub fn Canvas.read(self) -> Sight {
  var steps = Set<(Spot, Spot)>()
  for spot in all_spots() {
    for (right, down) in [(1, 0), (0, 1)] {
      other = (spot.0 + right, spot.1 + down)
      if other.0 < 15 and other.1 < 15 and @is_open(spot, right, down) {
        steps.add((spot, other))
        steps.add((other, spot))
      }
    }
  }

  Sight { scarecrow: @find_scarecrow(), gates: @find_gates(), steps }
}

pub fn Canvas.find_scarecrow(self) -> Spot {
  all_spots().first_where(spot => {
    shirt = @color(spot, right: -0.05, down: 0.02)
    shirt.r > 200 and shirt.g < 90
  }) else panic("There's no scarecrow.")
}

fn Canvas.find_gates(self) -> Map<Text, Spot> {
  var gates = Map<Text, Spot>()
  for i in 0..15 {
    if @is_gateway((i, 0), 0.0, -0.5) { gates["North"] = (i, 0) }
    if @is_gateway((14, i), 0.5, 0.0) { gates["East"] = (14, i) }
    if @is_gateway((i, 14), 0.0, 0.5) { gates["South"] = (i, 14) }
    if @is_gateway((0, i), -0.5, 0.0) { gates["West"] = (0, i) }
  }

  gates
}

fn Canvas.is_gateway(self, spot: Spot, right: F64, down: F64) -> Bool {
  is_earth(@color(spot, right: right, down: down))
}

// The cells that can be walked to from a gate, with the fewest paces to each.
pub fn Sight.paces_from(self, gate: Str) -> Map<Spot, Int> {
  var paces = Map<Spot, Int>()
  paces[@gates[gate]] = 0
  for pace in 0..100 {
    for (from, to) in @steps {
      if paces.get(from) == pace and not paces.has(to) { paces[to] = pace + 1 }
    }
  }

  paces
}

pub fn Sight.connected_gates(self) -> List<Text> {
  @gates.keys().filter(gate => @paces_from(gate).has(@scarecrow))
}

// The cells that are under water. This looks beside the dots that mark the route.
pub fn Canvas.wet_spots(self) -> List<Spot> {
  all_spots().filter(spot => [-0.14, 0.14].any(aside => {
    color = @color(spot, right: aside, down: 0.04)
    color.b > color.r + 60
  }))
}

pub fn Sight.right_gate(self) -> Text {
  [gate] = @connected_gates() else panic("It isn't just one gate that connects.")
  gate
}

pub fn Sight.wrong_gate(self) -> Text {
  @gates.keys().first_where(gate => gate != @right_gate()) else panic("There's only one gate.")
}

// The cells from the scarecrow back to the right gate.
pub fn Sight.route(self) -> List<Spot> {
  paces = @paces_from(@right_gate())
  var route: List<Spot> = [@scarecrow]
  for pace in reverse 0..paces[@scarecrow] {
    last = route[route.size - 1]
    route.extend(paces.keys().filter(spot => paces[spot] == pace and @steps.has((spot, last))))
  }

  route
}

// The route's paces, bends and forks.
pub fn Sight.summary(self) -> Text {
  route = @route()
  is_upright = List.filled_by(route.size - 1, i => route[i].0 == route[i + 1].0)
  var bends = 0, forks = 0
  for i in 1..is_upright.size { bends += Int(is_upright[i] != is_upright[i - 1]) }
  for (from, to) in @steps { forks += Int(route.has(from) and not route.has(to)) }
  "{route.size - 1} paces, {bends} bends and {if forks == 0 { "no" } else { "{forks}" }} forks"
}
