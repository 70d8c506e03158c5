// The browser's storage. A text that there's no room for is held here, so that play can go on.
// Stet's slots do that too, but their keys are fixed.
//
// All of the held texts are tried again at just four times:
// - with each new text, in `put`;
// - when this tab forgets a player, in `forget`;
// - when it finds that another tab has forgotten one, in `check_other_tabs`;
// - as the tab is hidden, shown, reloaded or closed, in held.stet.
import json
import ./rules/keys { logbook_key, owner, owners }
import ./rules/logbook { Logbook }
import ./rules/roster { Id }

// `over` is what the storage had when the text was refused.
data Held { text: Text, over: Text? }

var held = Map<Text, Held>()
var players_last_seen = stored_players()
pub live is_holding = not @held.is_empty()

fn stored_players() -> List<Id> { owners(Storage.keys(:local)) }

pub fn players() -> List<Id> { owners(Storage.keys(:local) + @held.keys()) }

pub fn get(key: Str) -> Text? {
  if @held.get(key) is some(unsaved) { unsaved.text } else { Storage.get(:local, key) }
}

pub fn put(key: Str, text: Str) {
  @held[key] = Held { text, over: Storage.get(:local, key) }
  retry()
}

pub fn forget(player: Id) {
  claim remove(player) called
  claim before remove(removed) { removed == player }

  remove(player)
  retry()
}

// A held text gives way if another tab has saved over it, or has forgotten its player. Call this
// before writing anything, or such a text would be written too.
pub fn check_other_tabs() {
  was_stored = replace(edit @players_last_seen, stored_players())
  forgotten = was_stored.filter(id => not @players_last_seen.has(id))
  @held.retain((key, unsaved) => {
    Storage.get(:local, key) == unsaved.over and not forgotten.any(id => owner(key) == id)
  })

  // The other tab removes a player's keys one by one. A write before the last has gone could bring
  // that player back, so this waits for the whole player to go.
  if not forgotten.is_empty() { retry() }
}

// Writes each held text that there's room for.
pub fn retry() {
  @held.retain((key, unsaved) => not write(key, unsaved))
  @players_last_seen = stored_players()
}

fn write(key: Str, unsaved: Held) -> Bool {
  is_logbook = owner(key) is some(id) and key == logbook_key(id)
  if is_logbook and unsaved.over is some(replaced) and not keep_copy(key, replaced) { return false }
  Storage.set(:local, key, unsaved.text)
}

// Returns false if the save is damaged, and there's no room to set it aside.
fn keep_copy(key: Str, save: Str) -> Bool {
  logbook = Logbook.read(save) else return set_aside(key, save)

  // A longer text has a later version's fields, which are kept only if there's room.
  if save.size > json.encode(logbook).size { _ = Storage.set(:local, "{key}.replaced", save) }
  true
}

fn set_aside(key: Str, save: Str) -> Bool {
  var place = "{key}.unread", copies = 1
  while Storage.get(:local, place) is some(earlier) {
    if earlier == save { return true }
    copies += 1
    place = "{key}.unread.{copies}"
  }

  Storage.set(:local, place, save)
}

// Removing a text needs no room, so it can't fail for want of any.
pub fn discard(key: Str) {
  claim before Storage.set(_, removed, text) { removed == key and text is none }

  @held.retain((name, _) => name != key)
  _ = Storage.set(:local, key, none)
}

fn remove(player: Id) {
  claim any Storage.keys(area) returned names {
    area == :local and every name in names {
      if owner(name) == player { Storage.set(:local, name, none) called }
    }
  }

  // Nothing is written, and the other players and the sound setting are left alone.
  claim before Storage.set(_, name, text) {
    text is none and owner(name) == player and name != "muted"
  }

  @held.retain((key, _) => owner(key) != player)
  stored = Storage.keys(:local)
  for at, name in stored {
    invariant every done in stored[..at] {
      if owner(done) == player { Storage.set(:local, done, none) called }
    }

    // Removing a text needs no room, so it can't fail for want of any.
    if owner(name) == player { _ = Storage.set(:local, name, none) }
  }
}
