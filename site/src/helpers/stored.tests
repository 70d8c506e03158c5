// What the browser has in its storage.
import json
import test_tabs { BrowserTab, TabStorageArea }
import ../rules/keys { logbook_key, name_key }
import ../rules/logbook { Logbook }
import ../rules/roster { Id }

// These are ids. Ann has the keys of the player from before there were players.
pub const ann = 0
pub const ben = 5
pub const cy = 9

// The page itself wrote these two. They stand for what players have in their browsers, so they
// mustn't be made again.

// An early version saved this. It has one finished game, and ten answers of another.
pub const early_logbook: Str = embed "early-logbook.json"

// This has one game, in which the gates were picked in turn from the north.
pub const pinned_logbook: Str = embed "pinned-logbook.json"

pub fn store_name(tab: BrowserTab, id: Id, name: Str) {
  tab.store(:local, name_key(id), `{"name":` + json.quote(name) + "}")
}

pub fn stored_logbook(tab: BrowserTab, whose: Id = ann) -> Logbook {
  json.decode<Logbook>(tab.stored(:local, logbook_key(whose)) else panic("They have no save."))
}

pub fn all_stored(tab: BrowserTab) -> List<(Text, Text?)> {
  tab.stored_keys(:local).map(key => (key, tab.stored(:local, key)))
}

// In any of the browser's stores.
pub fn is_anywhere(tab: BrowserTab, text: Str) -> Bool {
  TabStorageArea.all.any(area => {
    tab.stored_keys(area).any(key => "{key} {tab.stored(area, key) else ""}".contains(text))
  })
}
