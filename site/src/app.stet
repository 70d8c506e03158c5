import icons { Icon }
import widgets/dialog
import widgets/shortcuts { Command }
import ./play
import ./playing { Playing }
import ./report/replays { MissingReplay, Replays }
import ./report/report { Report }
import ./rules/field { Side }
import ./sound
import ./stage { Stage }
import ./welcome { Welcome }

type Move = open(Side) | go_on

const gate_keys: List<Command<Move>> = [
  Command { id: Move.open(:north), label: "North gate", keys: "up" },
  Command { id: Move.open(:east), label: "East gate", keys: "right" },
  Command { id: Move.open(:south), label: "South gate", keys: "down" },
  Command { id: Move.open(:west), label: "West gate", keys: "left" },
]

const next_key = Command { id: Move.go_on, label: "Next maze", keys: "space" }

// The report needs these keys for scrolling, and a button that has the focus needs Space.
fn commands(event: KeyEvent) -> List<Command<Move>> {
  match play.screen {
    :playing if event.target_is_self => gate_keys + [next_key]
    :playing | :welcome => gate_keys
    :report => []
  }
}

// The focus may scroll the page when a screen appears, but each one has to start from its top.
task start_at_top {
  restart on play.screen

  await next_draw()
  Window.scroll_to("top")
}

view Page() {
  var listener = shortcuts.Listener()

  <main
    id="top"
    class="dark {play.screen.name}"
    on.keydown={match @listener.press(event, commands(event)) {
      some(:open(gate)) => play.open(gate)
      some(:go_on) => play.go_on()
      none => {}
    }}
  >
    <div class="field">
      if play.is_replay_missing { <MissingReplay/> } else { <Stage/> }
      if play.screen == :report { <Replays trials={play.answers}/> }
    </div>
    <div class="panel">
      <Toolbar/>
      match play.screen {
        :welcome => <Welcome/>
        :playing => <Playing/>
        :report => <Report games={play.logbook.finished}/>
      }
    </div>
    <dialog.ConfirmDialog/>
  </main>
}

view Toolbar() {
  <nav class="toolbar" aria-label="Game">
    if play.screen != :welcome {
      <button class="ghost small" on.click={play.go_home()}>
        <Icon name={icons.house}/>"Home"
      </button>
    }
    <button class="ghost small end" aria-pressed={sound.is_on} on.click={sound.toggle()}>
      <Icon name={if sound.is_on { icons.volume_2 } else { icons.volume_x }}/>"Sound"
    </button>
  </nav>
}
