import widgets/shortcuts { Command }
import ./play
import ./rules/field { Side }
import ./stage { Stage }
import ./welcome { Welcome }

const gate_keys: List<Command<Side>> = [
  Command { id: Side.north, label: "North gate", keys: "up" },
  Command { id: Side.east, label: "East gate", keys: "right" },
  Command { id: Side.south, label: "South gate", keys: "down" },
  Command { id: Side.west, label: "West gate", keys: "left" },
]

view Page() {
  var listener = shortcuts.Listener()

  <main
    class="dark"
    on.keydown={if @listener.press(event, gate_keys) is some(gate) { play.open(gate) }}
  >
    <Stage/>
    <div class="panel"><Welcome/></div>
  </main>
}
