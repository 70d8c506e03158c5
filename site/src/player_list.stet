// Says who's playing, and asks before a player is forgotten.
import widgets/dialog
import ./rules/roster { Player }
import ./saves

pub view WhoIsPlaying() {
  <p class="who"><strong>{saves.player.name}</strong> " is playing"</p>
}

// The question is about this player, whoever is playing by the time that it's answered.
pub fn ask_to_forget(player: Player) {
  claim before saves.forget(whom) { whom == player.id }

  detail = "Their name and all of their games will be removed from this browser."
  if await dialog.confirm(
    "Forget {player.name}?",
    detail,
    accept: "Forget them",
    is_destructive: true,
  ) {
    saves.forget(player.id)
  }
}
