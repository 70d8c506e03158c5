import ../helpers/damage { Damage, damaged, save_of }
import ../helpers/made_up { game_with }

test "each kind of damage costs just its own game, wherever that is" {
  (damage, at) = (Damage.all[each(0..Damage.all.size)], each(0..4))
  games = List.filled_by(4, i => game_with(u32(i), right: 10, wrong: if i < 3 { 22 } else { 0 }))
  texts =
    List.filled_by(4, i => if i == at { damaged(games[i], damage) } else { json.encode(games[i]) })
  save = save_of(texts[..3], texts[3])
  expect Logbook.read(save) is none
  logbook = Logbook.salvage(save)
  expect logbook.finished == [0, 1, 2].filter(i => i != at).map(i => games[i].numbered(i + 1))
  expect logbook.unfinished == if at == 3 { none } else { some(games[3]) }
}

test "a save that has too many sound games keeps the latest ten" {
  games = List.filled_by(12, i => game_with(u32(i), right: 32, wrong: 0))
  expect Logbook.salvage(save_of(games.map(game => json.encode(game)))).finished
    == List.filled_by(10, i => games[i + 2].numbered(i + 3))
}

test "the unfinished game outlives a list of finished ones that's missing, or isn't a list" {
  game = game_with(1, right: 3, wrong: 0)
  start = each(`{`, `{"finished":null,`, `{"finished":{},`)
  expect Logbook.salvage(start + `"unfinished":` + json.encode(game) + "}").unfinished == game
}
