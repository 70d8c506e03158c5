import json
import test_tabs
import ./helpers/driver { answer, heading, look, wait_for_mist }
import ./helpers/made_up { after_rounds }
import ./helpers/opening { open_page, open_save }

with test_tabs

test "a reload while the water runs keeps the answer, and the game goes on from there" {
  tab = open_page()
  tab.click("Start")
  wait_for_mist(tab)
  tab.press("up")
  tab.reload()
  tab.click("Go on from maze 2")
  expect heading(tab) == "Maze 2 of 32"
}

test "going home in the middle of a round doesn't give a second look at its maze" {
  set_time_limit(120s)
  tab = open_save(json.encode(after_rounds(3)))
  tab.click("Go on from maze 4")
  first = look(tab)
  tab.click("Home")
  tab.click("Go on from maze 4")
  expect look(tab).route() != first.route()
}

test "the last maze leads to the report" {
  tab = open_save(json.encode(after_rounds(31)))
  tab.click("Go on from maze 32")
  answer(tab, "North")
  expect heading(tab) == "Maze 32 of 32"
  tab.click("See your report")
  expect tab.is_visible("Play again")
}
