// Switches, adds, renames and forgets players. Each of these catches up first, so that it goes by
// the newest list. It then writes to the shelf, and `play.take_up` reads back what it wrote.
import json
import ./play
import ./rules/keys { chosen_key, name_key }
import ./rules/roster { Id, Roster }
import ./saves
import ./shelf

pub fn choose(id: Id) {
  _ = play.catch_up()
  if saves.is_listed(id) { play_as(id) }
}

pub fn add(typed: Str) {
  _ = play.catch_up()
  var changed = copy saves.roster
  id = changed.add(typed, saves.id_step())
  save_names(changed)
  play_as(id)
}

pub fn rename(id: Id, typed: Str) {
  _ = play.catch_up()
  var changed = copy saves.roster
  changed.rename(id, typed)
  save_names(changed)
  play.take_up(saves.player.id)
}

pub fn forget(whom: Id) {
  claim shelf.forget(whom) called
  claim before shelf.forget(removed) { removed == whom }

  _ = play.catch_up()
  save_names(saves.roster)
  shelf.forget(whom)
  play.take_up(saves.player.id)
}

fn play_as(id: Id) {
  shelf.put(chosen_key, json.encode(id))
  play.take_up(id)
}

// That includes each "Player N" who has no name saved, or N would change as other names do.
fn save_names(listed: Roster) {
  claim before shelf.put(key, _) { key.ends_with(".name") }

  for named in listed.players {
    (key, text) = (name_key(named.id), named.name_text())
    if shelf.get(key) != text { shelf.put(key, text) }
  }
}
