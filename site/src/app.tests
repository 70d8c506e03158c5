import test_tabs { BrowserTab, css }
import ./helpers/driver { answer, gate_names, score, wait_for_mist }
import ./helpers/made_up { games_by, middling_eye }
import ./helpers/opening { open_page, open_report }
import ./helpers/sight { canvas_of }

with test_tabs

test "random clicks and reloads break nothing" {
  set_time_limit(120s)
  tab = open_report(games_by([middling_eye]))
  tab.run_random_steps(60)
}

test "the sound stays off once it's turned off" {
  tab = open_page()
  expect tab.attribute("Sound", "aria-pressed") == "true"
  tab.click("Sound")
  tab.reload()
  expect tab.attribute("Sound", "aria-pressed") == "false"
}

test "Space on the sound button doesn't deal the next maze" {
  tab = open_page()
  tab.click("Start")
  answer(tab, "North")
  tab.press_in("Sound", "space")
  expect tab.attribute("Sound", "aria-pressed") == "false" and tab.is_enabled("Next maze")
}

// The gate whose button is nearest the scarecrow on the screen.
fn nearest_gate(tab: BrowserTab) -> Text {
  (field, canvas) = (tab.bounding_box(css("canvas")), canvas_of(tab))
  (column, row) = canvas.find_scarecrow()
  x = field.x + (F64(column) + 2.1) * canvas.pixels_per_cell
  y = field.y + (F64(row) + 2.1) * canvas.pixels_per_cell
  gate_names.min_by(gate => {
    box = tab.bounding_box("{gate} gate")
    (box.x + box.width / 2.0 - x).hypot(box.y + box.height / 2.0 - y).to_int_clamped()
  }) else panic("There are no gates.")
}

test "a whole game of picking the gate that looks nearest scores just 8 of 32" {
  set_time_limit(300s)
  tab = open_page()
  tab.set_frame_rate(3)
  tab.click("Start")
  for _ in 0..32 {
    wait_for_mist(tab)
    answer(tab, nearest_gate(tab))
    tab.press("space")
  }

  expect score(tab) == "8 of 32"
  expect tab.texts(css(".picks dd")) == ["32", "0", "0", "0"]
}
