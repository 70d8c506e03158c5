// How things are put to the player.
import ./rules/field { Side }
import ./rules/game { Game }
import ./rules/recipe { Traits }

pub table gate_name(gate: Side) -> Str {
  :north => "North"
  :east  => "East"
  :south => "South"
  :west  => "West"
}

pub fn game_name(game: Game) -> Text { "Game {game.number else panic("It hasn't been filed.")}" }

pub fn route_summary(route: Traits) -> Text {
  forks = if route.forks == 0 { "no forks" } else { route.forks.with_noun("fork", "forks") }
  "{route.paces} paces, {route.bends} bends and {forks}"
}

pub fn seconds(milliseconds: F64) -> Text { "{(milliseconds / 1000.0).to_fixed(2)} s" }

pub fn milliseconds(time: F64) -> Text { "{time.to_fixed(0)} ms" }

// With "or", this gives "a, b or c".
pub fn listed(items: [Text], conjunction: Str) -> Text {
  if items.size < 2 { return items.join("") }
  "{items[..items.size - 1].join(", ")} {conjunction} {items[items.size - 1]}"
}

pub fn capitalized(text: Str) -> Text {
  first = text.first_bytes(1)
  first.upper_ascii() + text[first.size..]
}
