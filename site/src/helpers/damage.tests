// Saves that are put together from their games' texts, and the ways to damage one of those.
import json
import ../rules/game { Game, Trial }

pub fn save_of(finished: [Text], unfinished: Text? = none) -> Text {
  rest = if unfinished is some(game) { `,"unfinished":` + game } else { "" }
  `{"finished":[` + finished.join(",") + "]" + rest + "}"
}

// Changes one field of a game's first answer.
pub fn with_first(game: Str, field: Str, value: Str) -> Text {
  (before, some(after)) = game.cut_text("\"{field}\":") else panic("There's no such field.")
  (_, some(rest)) = after.cut(',') else panic("That's the last field.")
  "{before}\"{field}\":{value},{rest}"
}

// Gives a look of 7 ms to one game in a save, counting from 1.
pub fn with_short_look(save: Str, game: Int) -> Text {
  var parts: List<Text> = save.split_text(`"trials":`).list().map(part => "{part}")
  parts[game] = with_first(parts[game], "look", "7")
  parts.join(`"trials":`)
}

pub type Damage =
  | short_look
  | long_look
  | unknown_gate
  | impossible_counts
  | text_for_a_number
  | missing_field
  | repeated_field
  | unbalanced_plan
  | answers_out_of_order
  | wrong_number_of_answers
  | not_a_game
  | nested_too_deep

// The text is still one JSON value. The game needs at least two answers.
pub fn damaged(game: Game, damage: Damage) -> Text {
  text = json.encode(game)
  match damage {
    :short_look => with_first(text, "look", "299")
    :long_look => with_first(text, "look", "6001")
    :unknown_gate => with_first(text, "gate", `"up"`)
    :impossible_counts => with_first(text, "bends", "9")
    :text_for_a_number => with_first(text, "seed", `"seven"`)
    :missing_field => text.replace(`"gate":"north",`, "")
    :repeated_field => with_first(text, "look", `500,"look":600`)
    :unbalanced_plan => text.replace(`"rank":"third"`, `"rank":"second"`)
    :answers_out_of_order => with_answers(game, game.trials.reversed())
    :wrong_number_of_answers => {
      // A finished game is one short, and an unfinished one has an answer for every round.
      var full = copy game
      while full.next_order() is some(order) {
        full.record(Trial { ..game.trials[0], order, counted: none })
      }

      with_answers(game, if game.is_over() { game.trials[..31] } else { full.trials })
    }
    :not_a_game => "7"
    :nested_too_deep => "[".repeat(300) + "]".repeat(300)
  }
}

fn with_answers(game: Game, trials: [Trial]) -> Text {
  (plan, _) = json.encode(game).cut_text(`"trials":`)
  plan + `"trials":` + json.encode(trials.list()) + "}"
}
