// Opens the page in a new tab, on whatever is stored or on a given save.
import test_tabs { BrowserTab, open_blank_tab, wait }
import ../rules/game { Game }
import ../rules/keys { logbook_key }
import ./made_up { save_with }
import ./stored { ann, ben, cy, store_name }

pub fn open_page() -> BrowserTab { load(open_blank_tab()) }

// The save is from before there were players, so it's Player 1's.
pub fn open_save(save: Str) -> BrowserTab {
  tab = open_blank_tab()
  tab.store(:local, "logbook", save)
  load(tab)
}

// The first save is Ann's, who's playing. Any others are Ben's and Cy's.
pub fn open_players(saves: [Text]) -> BrowserTab {
  tab = open_blank_tab()
  for i, save in saves {
    (id, name) = [(ann, "Ann"), (ben, "Ben"), (cy, "Cy")][i]
    store_name(tab, id, name)
    tab.store(:local, logbook_key(id), save)
  }

  load(tab)
}

pub fn open_report(finished: [Game], unfinished: Game? = none) -> BrowserTab {
  tab = open_save(save_with(finished, unfinished: unfinished))
  tab.click("See your last report")
  tab
}

// This ends with the practice maze standing.
fn load(tab: BrowserTab) -> BrowserTab {
  tab.visit("/")
  tab.set_frame_rate(4)
  wait(1500ms)
  tab
}
