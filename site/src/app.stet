import icons { Icon }
import widgets/dialog
import widgets/shortcuts { Command, Keys }
import widgets/toasts
import ./held
import ./play
import ./player_list { PlayersButton, WhoIsPlaying }
import ./players
import ./playing { Playing }
import ./questions
import ./report/replays { MissingReplay, Replays }
import ./report/report { Report }
import ./rules/field { Side }
import ./rules/logbook { Logbook }
import ./rules/round { Round }
import ./rules/showing { Showing }
import ./saves
import ./shelf
import ./sound
import ./stage { Stage }
import ./welcome { Welcome }

// These cover every handler, action and task, including those that are added later.

// An answer is recorded only when a gate has just been opened, and gave that very answer.
claim before Logbook.record(_, trial) {
  any Showing.open(_, _) returned some(answer) { answer == trial }
}

claim never uses Logbook.record except [play.open]
claim never uses Showing.open except [play.open]

// Answers are lost only after a yes.
claim before players.forget(whom) {
  any questions.agrees_to_forget(player) returned true { player.id == whom }
}

claim before Logbook.start(logbook, _) {
  logbook.at_stake().is_empty()
    or any questions.agrees_to_lose(answers) returned true { answers == logbook.at_stake() }
}

claim never uses Logbook.start except [Logbook.try_start]
claim never uses Logbook.new except [Logbook.open]
claim never uses players.forget except [questions.ask_to_forget]
claim never uses shelf.forget except [players.forget]
claim never uses shelf.remove except [shelf.forget]

// A save is salvaged only as it's read, and only the notice's own button takes the notice down.
claim never uses Logbook.salvage except [Logbook.open]
claim never uses Logbook.open except [saves.read_logbook]
claim never uses Logbook.dismiss_notice except [play.dismiss_notice]
claim never uses play.dismiss_notice except [welcome.Notice]

claim never uses Storage.set except [
  play.open,
  play.try_start,
  play.save_round,
  players.choose,
  players.add,
  players.rename,
  players.forget,
  play.dismiss_notice,
  shelf.check_other_tabs,
  held.retry_on_leaving,
  sound.toggle,
  sound.retry,
]

// A logbook is changed only once the tab has caught up, and read again only if the screen follows.
claim never uses saves.change except [play.change_logbook]
claim never uses saves.read_again except [play.take_up]

// What's held is tried again only at the times that shelf.stet and held.stet give.
claim never uses shelf.retry except [
  shelf.put,
  shelf.forget,
  shelf.check_other_tabs,
  held.retry_on_leaving,
]

claim never uses sound.retry except [held.retry_on_leaving, held.retry_sound]

// Each new maze is dealt with a seed that has just been drawn.
claim before Showing.next_round(_, seed) { play.new_seed returned seed }
claim never uses Round.new except [Showing.welcome, Showing.next_round]

// Any other is the one that's waiting for that very player.
claim before Showing.resume(left, player) {
  any saves.read_waiting(whose, _) returned some(found) { whose == player and found == left }
}

claim never uses Round.resume except [Showing.resume]
claim never uses saves.keep_waiting except [play.save_round]
claim never uses shelf.discard except [saves.change, saves.keep_waiting]

// Nothing is sent anywhere.
claim never uses network

type Move = open(Side) | go_on

// The report needs these keys for scrolling, and a button that has the focus needs Space.
fn commands(event: KeyEvent) -> List<Command<Move>> {
  gate_keys: List<Command<Move>> = [
    command(:open(:north), "North gate", "up"),
    command(:open(:east), "East gate", "right"),
    command(:open(:south), "South gate", "down"),
    command(:open(:west), "West gate", "left"),
  ]
  match play.screen {
    :playing if event.target_is_self => gate_keys + [command(:go_on, "Next maze", "space")]
    :playing | :welcome => gate_keys
    :report => []
  }
}

// The keys are checked as the page runs, since the claims above can't be proved with constant ones.
fn command(id: Move, label: Str, keys: Str) -> Command<Move> {
  Command { id, label, keys: Keys.of(keys) else panic("That isn't a shortcut.") }
}

live seed_in_play = if play.screen == :playing { some(play.round.seed) } else { none }

// Each screen starts from its top, though the focus may have scrolled it. So does each maze of a
// game, since that's where all of the field is in view.
task start_at_top {
  restart on play.screen, @seed_in_play

  await next_draw()
  Window.scroll_to("top")
}

task tell_of_failed_save {
  run while held.has_any

  message = "Your changes couldn't be saved on this device."
  _ = await toasts.show_with_button(message, "Dismiss", kind: :error, duration: 0s)
}

view Page() {
  var listener = shortcuts.Listener()

  <main
    id="top"
    class="dark {play.screen.name}"
    on.keydown={match @listener.press(event, commands(event)) {
      some(:open(gate)) => play.open(gate)
      some(:go_on) => play.go_on()
      none => {}
    }}
  >
    <div class="field">
      if play.is_replay_missing { <MissingReplay/> } else { <Stage/> }
      if play.screen == :report { <Replays trials={play.answers}/> }
    </div>
    <div class="panel">
      <Toolbar/>
      match play.screen {
        :welcome => <Welcome/>
        :playing => <Playing/>
        :report => if play.reported is some(game) {
          <Report games={play.logbook.finished} picked={game}/>
        }
      }
    </div>
    <dialog.ConfirmDialog/>
    <toasts.ToastList/>
  </main>
}

view Toolbar() {
  <nav class="toolbar" aria-label="Game">
    if play.screen == :welcome {
      <PlayersButton/>
    } else {
      <button class="ghost small" on.click={play.go_home()}>
        <Icon name={icons.house}/>"Home"
      </button>
    }
    <WhoIsPlaying/>
    <button class="ghost small end" aria-pressed={sound.is_on} on.click={sound.toggle()}>
      <Icon name={if sound.is_on { icons.volume_2 } else { icons.volume_x }}/>"Sound"
    </button>
  </nav>
}
