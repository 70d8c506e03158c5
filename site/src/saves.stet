// Keeps the logbook in the browser's storage.
import storage
import ./play
import ./rules/logbook { Logbook }

const key = "logbook"

// The slot reads a save whole or not at all. Before it replaces a text that it can't read, it sets
// that aside, and it saves nothing if there's no room to. It doesn't report such a text as an
// outside change, so the key is watched too.
live slot = storage.slot(key, Logbook(), from_text: Logbook.read, on.outside_change: catch_up())
live other_tabs = storage.watch(key, on.outside_change: catch_up())

pub var logbook = newest()

// After a save has failed, the slot has changes that the damaged text doesn't.
fn is_damaged() -> Bool { @slot.is_unreadable and not @slot.has_failed }

fn newest() -> Logbook {
  if is_damaged() and Storage.get(:local, key) is some(text) { return Logbook.salvage(text) }
  @slot.value
}

// If another tab has played, what this one is showing is out of date.
fn catch_up() {
  @slot.read_again()
  was = replace(edit @logbook, newest())
  if was.finished != @logbook.finished or was.unfinished != @logbook.unfinished { play.go_home() }
}

// Makes a change to the newest save, which a tab that has been asleep may not have heard of.
pub fn change<R: Owned>(make_change: pure fn(edit Logbook) -> R) -> R {
  catch_up()
  if is_damaged() { @slot.set(@logbook) }
  outcome = @slot.change(make_change)
  @logbook = @slot.value
  outcome
}

// The texts go first, so that the slot has none to set aside, and even if it can't save.
pub fn forget() {
  claim remove_texts called

  remove_texts()
  @slot.set(Logbook())
  @logbook = @slot.value
}

// The slot's copies are under names such as "logbook.unread.2" and "logbook.replaced".
fn remove_texts() {
  claim any Storage.keys(area) returned names {
    area == :local and every name in names {
      if name == "logbook" or name.starts_with("logbook.") {
        Storage.set(:local, name, none) called
      }
    }
  }

  // Nothing is written, and the sound setting is left alone.
  claim before Storage.set(_, name, text) { text is none and name != "muted" }

  stored = Storage.keys(:local)
  for at, name in stored {
    invariant every done in stored[..at] {
      if done == key or done.starts_with("logbook.") { Storage.set(:local, done, none) called }
    }

    // Removing a text needs no room, so it can't fail for want of any.
    if name == key or name.starts_with("{key}.") { _ = Storage.set(:local, name, none) }
  }
}
