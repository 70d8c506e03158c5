// The list of players, and the box for a name.
import test_tabs { css, role }
import ./helpers/driver { add_player, forget_player, player_names, who }
import ./helpers/made_up { save_with, three_games_and_ten_answers }
import ./helpers/opening { open_page, open_players }
import ./helpers/stored { all_stored, store_name }

with test_tabs

test "a name that's refused says why, and changes nothing" {
  tab = open_players([three_games_and_ten_answers])
  add_player(tab, "Ben")
  before = all_stored(tab)
  tab.click("Players")
  for (name, why) in [
    ("ann", "Another player already has that name."),
    ("   ", "A name needs at least one character that isn't a space."),
    ("x".repeat(21), "A name can have 20 characters at most."),
  ] {
    tab.type("New player's name", name)
    expect tab.count(role(:alert)) == 0
    tab.click("Add player")
    expect tab.texts(role(:alert)) == [why]
  }

  tab.click("Rename Ben")
  tab.type("New name for Ben", "ANN")
  tab.press("enter")
  expect tab.texts(role(:alert)) == ["Another player already has that name."]
  expect all_stored(tab) == before and who(tab) == "Ben"

  tab.type("New name for Ben", "BEN")
  tab.press("enter")
  expect tab.texts(css(".players .name")) == ["Ann", "BEN"] and who(tab) == "BEN"
}

const too_many = "There can be 8 players at most. Forget one to make room."

test "a name shows just as it was typed, and a ninth player is refused" {
  tab = open_players([three_games_and_ten_answers])
  added: List<Text> = ["Ben", "<b>Cy</b>", "Zed", "Di", "8", "\"Em\"", "Al"]
  for name in added {
    add_player(tab, name)
    expect who(tab) == name
  }

  add_player(tab, "Ida")
  expect tab.texts(role(:alert)) == [too_many]
  tab.click("Close")
  tab.reload()
  expect player_names(tab) == ["Ann"] + added and who(tab) == "Al"
}

test "nine saved players are all listed, and another can be added only once there are seven" {
  set_time_limit(120s)
  names: List<Text> = ["A", "B", "C", "D", "E", "F", "G", "H", "I"]
  tab = open_page()
  for id, name in names { store_name(tab, id, name) }
  tab.reload()
  expect player_names(tab) == names
  for forgotten in ["I", "H"] {
    add_player(tab, "Jo")
    expect tab.texts(role(:alert)) == [too_many]
    tab.click("Close")
    forget_player(tab, forgotten)
  }

  add_player(tab, "Jo")
  expect who(tab) == "Jo" and player_names(tab) == names[..7] + ["Jo"]
}

test "the box for a new name stays when another tab forgets its player, and refuses the name" {
  set_time_limit(120s)
  tab = open_players([save_with([]), save_with([])])
  tab.click("Players")
  tab.click("Rename Ben")
  tab.type("New name for Ben", "Benjamin")
  forget_player(open_page(), "Ben")
  expect tab.texts(css(".players .name")) == ["Ann"] and tab.value("New name for Ben") == "Benjamin"

  tab.click("Save name")
  expect tab.texts(role(:alert)) == ["That player has been forgotten."]
  tab.click("Cancel")
  expect tab.value("New player's name") == "" and tab.count(role(:alert)) == 0
  tab.reload()
  expect player_names(tab) == ["Ann"]
}

test "spaces and arrow keys work in the name's box, and open no gate" {
  tab = open_page()
  _ = tab.bounding_box("Players")  // This needs Chromium, which moves the caret.
  tab.click("Players")
  tab.focus("New player's name")
  for key in ["a", "c", "left", "space", "b", "right", "d", "down", "up"] { tab.press(key) }
  expect tab.value("New player's name") == "a bcd" and tab.count(css(".gate.opened")) == 0
}

test "forgetting another player keeps this one, and forgetting this one brings up the first" {
  tab = open_players([three_games_and_ten_answers])
  for name in ["Ben", "Cy", "Di"] { add_player(tab, name) }
  forget_player(tab, "Cy")
  expect who(tab) == "Di"
  forget_player(tab, "Di")
  for _ in 0..2 {
    expect who(tab) == "Ann" and player_names(tab) == ["Ann", "Ben"]
    tab.reload()
  }
}
