// The keys that a player's things are saved under. No key is shared, so one player's save never
// rewrites another's, and forgetting a player needs no room.
import ./roster { Id }

// This is whoever played before there were players. Their save stays where it was.
const early_player = 0

// Copies of the save go under this and a suffix, such as ".unread.2".
pub fn logbook_key(id: Id) -> Text {
  if id == early_player { "logbook" } else { "player.{id}" }
}

pub fn name_key(id: Id) -> Text { "{logbook_key(id)}.name" }

pub fn waiting_key(id: Id) -> Text { "{logbook_key(id)}.maze" }

// It has the id of the player who was last chosen.
pub const chosen_key = "chosen"

pub fn owner(key: Str) -> Id? {
  claim if result is some(id) {
    key == logbook_key(id) or key.starts_with("{logbook_key(id)}.")
  }

  id = if key.strip_prefix("player.") is some(rest) {
    try Id.of(try rest.cut('.').0.to_int())
  } else {
    early_player
  }

  if key == logbook_key(id) or key.starts_with("{logbook_key(id)}.") { id } else { none }
}

// So no two players share a key, and forgetting one asks for all of their keys and no others.
pub proof fn keys_are_their_own(id: Id, key: Str) {
  claim owner(logbook_key(id)) == id and owner(name_key(id)) == id and owner(waiting_key(id)) == id
  claim if key.starts_with("{logbook_key(id)}.") { owner(key) == id }
}

// So keeping or dropping a waiting maze costs its player no answer, nor their name.
pub proof fn waiting_key_is_apart(id: Id) {
  claim waiting_key(id) != logbook_key(id) and waiting_key(id) != name_key(id)
}

// Their owners, in the order that they were added.
pub fn owners(keys: [Text]) -> List<Id> {
  var ids = List<Id>()
  for key in keys {
    if owner(key) is some(id) and not ids.has(id) { ids.push(id) }
  }

  ids.sorted()
}

test "each of a player's keys is theirs" (id: Id) {
  save = logbook_key(id)
  copies: List<Text> = ["{save}.unread", "{save}.unread.2", "{save}.replaced"]
  for key in copies + [save, name_key(id), waiting_key(id)] { expect owner(key) == id }
}

test "a key that only looks like a player's, or is a setting's, has no owner" {
  key = each(
    "muted",
    "chosen",
    "logbooks",
    "player.",
    "player.0",
    "player.07",
    "player.7x",
    "player.-7",
    "",
  )
  expect owner(key) is none
}

expect owners(["logbook.unread", "muted", "player.10", "player.10.name", "player.9.name"])
  == [0, 9, 10]
