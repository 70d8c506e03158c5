// Says who's playing, and lets a player be chosen, added, renamed or forgotten.
import icons { Icon }
import widgets/dialog
import ./players
import ./questions { ask_to_forget }
import ./rules/roster { Player, Refusal, longest_name, most_players }
import ./saves

pub view WhoIsPlaying() {
  <p class="who"><strong>{saves.player.name}</strong> " is playing"</p>
}

pub view PlayersButton() {
  var is_open = false

  // The list is done with once it's someone else's turn, even if another tab has caused that.
  task close_for_next_player {
    restart on saves.player.id

    @is_open = false
  }

  <button class="ghost small" aria-haspopup="dialog" on.click={@is_open = true}>
    <Icon name={icons.users}/>"Players"
  </button>
  if @is_open { <PlayerList on.close={@is_open = false}/> }
}

view PlayerList(on.close) {
  var renamed: Player? = none

  fn choose(player: Player) {
    players.choose(player.id)
    on.close()
  }

  <dialog.Dialog class="players" aria-label="Players" on.close={on.close()}>
    <header>
      <h2>"Who's playing?"</h2>
      <button class="ghost icon" aria-label="Close" on.click={on.close()}>
        <Icon name={icons.x}/>
      </button>
    </header>
    <ul tabindex="-1">
      for player in saves.roster.players {
        <li>
          <button
            class="name"
            aria-label="Play as {player.name}"
            aria-current={player.id == saves.player.id}
            on.click={choose(player)}
          >
            {player.name}
          </button>
          <button
            class="ghost icon"
            aria-label="Rename {player.name}"
            title="Rename"
            on.click={@renamed = player}
          >
            <Icon name={icons.pencil}/>
          </button>
          <button
            class="ghost icon"
            aria-label="Forget {player.name}"
            title="Forget"
            on.click={
              @renamed = none
              await ask_to_forget(player)
            }
          >
            <Icon name={icons.trash}/>
          </button>
        </li>
      }
    </ul>
    <NameForm key={@renamed?.id} renamed={@renamed} on.done={@renamed = none}/>
  </dialog.Dialog>
}

// It adds a player, unless one is being `renamed`.
view NameForm(renamed: Player?, on.done) {
  var typed: Text = renamed?.name else ""
  var refusal: Refusal? = none

  fn submit() {
    {
      if renamed is some(player) { players.rename(player.id, @typed) } else { players.add(@typed) }

      on.done()
    } catch why {
      @refusal = why
    }
  }

  <form on.submit={submit()}>
    <label>
      if renamed is some(player) { "New name for {player.name}" } else { "New player's name" }
      <input
        value={edit @typed}
        autocomplete="off"
        autofocus={renamed is not none}
        aria-invalid={@refusal is not none}
        on.input={@refusal = none}
      />
    </label>
    if @refusal is some(why) { <p class="refusal" role="alert">{explanation(why)}</p> }
    <footer>
      if renamed is none {
        <button class="primary">"Add player"</button>
      } else {
        <button type="button" on.click={on.done()}>"Cancel"</button>
        <button class="primary">"Save name"</button>
      }
    </footer>
  </form>
}

fn explanation(refusal: Refusal) -> Text {
  match refusal {
    :blank => "A name needs at least one character that isn't a space."
    :too_long => "A name can have {longest_name} characters at most."
    :taken => "Another player already has that name."
    :too_many => "There can be {most_players} players at most. Forget one to make room."
    :forgotten => "That player has been forgotten."
  }
}
