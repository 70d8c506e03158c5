import ../helpers/made_up { game_with, made_up_answer, ten_answers }
import ./round { Round }

fn waiting_in(game: Game) -> Waiting {
  order = game.next_order() else panic("The game is over.")
  Round(order, 7, 1200).as_waiting() else panic("It didn't wait.")
}

test "a waiting maze is read back for its own round of its own game, and for no other" {
  waiting = Waiting { ..waiting_in(ten_answers), seen: Seen.all[each(0..3)] }
  expect Waiting.read(waiting.text(ten_answers), ten_answers) == waiting

  var answered = copy ten_answers
  answered.record(made_up_answer(waiting.order, 1200, true))
  with_same_plan = game_with(seed: 4, right: 8, wrong: 2)
  for other in [answered, with_same_plan, Game(4)] {
    expect Waiting.read(waiting.text(ten_answers), other) is none
  }
}

test "damage to any one character never brings back another maze, or a second look" {
  waiting = Waiting { ..waiting_in(ten_answers), seen: :whole }
  (text, stray) = (waiting.text(ten_answers), each("", "x", "1"))
  for at in 0..text.size {
    found = Waiting.read(text[..at] + stray + text[at + 1..], ten_answers) else continue
    round = Round.resume(found) else continue

    // A look that's changed to another within the rules can't be seen.
    expect round.as_waiting() == Waiting { ..waiting, look: found.look }
  }
}

// It stands for what players have in their browsers, so it mustn't be made again.
const pinned = `{"game_checksum":2409675240,"maze":{"order":{"recipe":{"is_long":true,`
  + `"is_twisty":false,"is_forked":true},"rank":"third"},"seed":7,"look":1200,`
  + `"fingerprint":2879927614,"seen":"whole"}}`

test "a maze that was once saved still comes back" {
  left = Waiting.read(pinned, ten_answers) else panic("It's sound.")
  expect Round.resume(left)?.stage == :misted
}
