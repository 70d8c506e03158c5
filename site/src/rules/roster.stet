// Who the players are. Their games are in their logbooks.
import json { Json }
import unicode

pub const most_players = 8
pub const longest_name = 20

// A later player has a higher id, and a forgotten player's isn't used again.
pub type Id = Int where 0 <= it

pub type Name = Text
  where it == unicode.trim(it) and 1 <= unicode.grapheme_count(it) <= longest_name

pub data Player { key id: Id, name: Name }

// A name is saved by itself, so that damage to it costs no game, and damage to a game no name.
data SavedName { name: Name }
SavedName is Json { is_saved = true }

pub fn Player.name_text(self) -> Text { json.encode(SavedName { name: @name }) }

pub type Refusal = blank | too_long | taken | too_many | forgotten

// The players are in the order that they were added.
pub type Roster { pub readonly players: List<Player> }
  claim not @players.is_empty()
  claim are_told_apart(@players)
  claim every method { @players.size <= max(8, old @players.size) }

spec fn are_told_apart(players: [Player]) -> Bool {
  every later in 0..players.size {
    every earlier in 0..later { not are_alike(players[earlier].name, players[later].name) }
  }
}

fn are_alike(a: Str, b: Str) -> Bool { unicode.name_key(a) == unicode.name_key(b) }

// `saved` has each player's id, and the text of their name. Someone whose name can't be read, or is
// an earlier player's, is called "Player N".
pub fn Roster.read(saved: [(Id, Text?)]) -> Roster {
  require not saved.is_empty()
  claim result.players.size == saved.size
  claim every i, player in result.players { player.id == saved[i].0 }

  names = saved.map(((_, text)) => json.try_decode<SavedName>(text else "")?.name)
  var players = List<Player>()
  for i, (id, _) in saved {
    invariant players.size == i and are_told_apart(players)

    name = match names[i] {
      some(own) if is_free(own, players) => copy own
      else => stand_in_name(players, names.filter_map(readable => readable))
    }

    players.push(Player { id, name })
  }

  Roster { players }
}

fn is_free(name: Str, players: [Player]) -> Bool {
  players.all(player => not are_alike(player.name, name))
}

fn stand_in_name(earlier: [Player], readable: [Name]) -> Name {
  claim is_free(result, earlier)

  var number = 1
  loop {
    name: Name = "Player {number}"
    if is_free(name, earlier) and not readable.any(other => are_alike(other, name)) { return name }
    number += 1
  }
}

// The first player stands in for one who isn't there.
pub fn Roster.find_or_first(self, id: Id?) -> Player {
  claim @players.has(result)
  claim if @players.any(player => player.id == id) {
    result.id == id
  } else {
    result == @players[0]
  }

  @players.first_where(player => player.id == id) else @players[0]
}

fn checked_name(typed: Str, others: [Player]) -> Name {
  name = unicode.trim(typed)
  if name.is_empty() { fail Refusal.blank }
  checked = Name.of(name) else fail Refusal.too_long
  if not is_free(checked, others) { fail Refusal.taken }
  checked
}

// The new id is higher by a random `step`, so that it's not one that a forgotten player had.
pub fn Roster.add(edit self, typed: Str, step: u32) -> Id {
  spec name = unicode.trim(typed)
  claim succeeds
    == (old @players.size < 8
      and not name.is_empty()
      and Name.of(name) is not none
      and is_free(name, old @players))
  claim if fails {
    identical(self, old self)
  } else {
    @players.size == old @players.size + 1
      and @players.starts_with(old @players)
      and @players[@players.size - 1].id == result
      and @players[@players.size - 1].name == name
      and every player in old @players { player.id < result }
  }

  if @players.size >= most_players { fail Refusal.too_many }
  checked = checked_name(typed, @players)
  id = (@players.map(player => player.id).max() else 0) + 1 + step
  @players.push(Player { id, name: checked })
  id
}

pub fn Roster.rename(edit self, id: Id, typed: Str) {
  spec name = unicode.trim(typed)
  claim if fails { identical(self, old self) }
  claim if old @players.find_where(player => player.id == id) is some(at) {
    succeeds
      == (not name.is_empty()
        and Name.of(name) is not none
        and every i, other in old @players { i == at or not are_alike(other.name, name) })
  }

  claim @players.size == old @players.size
  claim every i, player in old @players {
    @players[i].id == player.id and (player.id == id or @players[i] == player)
  }

  claim if succeeds {
    any player in @players { player.id == id and player.name == name }
  }

  at = @players.find_where(player => player.id == id) else fail Refusal.forgotten
  @players[at].name = checked_name(typed, @players[..at] + @players[at + 1..])
}
