// What's saved of a maze that hasn't been answered, so that its player can come back to it.
import crc { crc32 }
import json { Json }
import ./game { Game, Look }
import ./maze { Order }

// How much of its look a maze has had.
pub type Seen = nothing | part | whole
pub Seen is Json

// Its order and seed can grow the maze again, and its fingerprint says whether that's the one that
// was left.
pub data Waiting { order: Order, seed: u32, look: Look, fingerprint: u32, seen: Seen }
pub Waiting is Json

// It's saved apart from the games, so that damage to it costs no answer. So it has to say which
// game it's for, and how far that had got.
data SavedMaze { game_checksum: u32, maze: Waiting }
SavedMaze is Json { is_saved = true }

fn checksum(game: Game) -> u32 { crc32(0, json.encode(game)) }

pub fn Waiting.text(self, game: Game) -> Text {
  json.encode(SavedMaze { game_checksum: checksum(game), maze: self })
}

// This is none if the text can't be read, or isn't for the round that's due in this game.
pub fn Waiting.read(text: Str, game: Game) -> Waiting? {
  claim if result is some(waiting) { waiting.order == game.next_order() }

  saved = try json.try_decode<SavedMaze>(text)
  is_due = saved.game_checksum == checksum(game) and saved.maze.order == game.next_order()
  if is_due { saved.maze } else { none }
}

pub proof fn reads_back(waiting: Waiting, game: Game) {
  require waiting.order == game.next_order()
  claim Waiting.read(waiting.text(game), game) == waiting
}
