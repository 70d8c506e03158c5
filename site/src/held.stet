// What the storage had no room for is held in this tab: texts on the shelf, and the sound setting
// in its slot. The shelf also tries its texts again by itself, at the times that shelf.stet lists.
// The sound setting is tried again only here.
import ./play
import ./saves
import ./shelf
import ./sound

pub live has_any = shelf.is_holding or sound.is_held

// The page doesn't hear of room that's made in other ways than by forgetting a player, and leaving
// is its last chance to use any.
task retry_on_leaving {
  run while @has_any

  loop {
    await Window.wait_for(["pagehide", "visibilitychange"])
    _ = play.catch_up()
    shelf.retry()
    sound.retry()
  }
}

// There may be room once a player has been forgotten, in any tab, and that changes the roster.
task retry_sound {
  restart on saves.roster

  sound.retry()
}
