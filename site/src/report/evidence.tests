import test_tabs { BrowserTab, css }
import ../helpers/driver { listed_kinds }
import ../helpers/made_up { made_up_answer, play_rounds, route_of }
import ../helpers/opening { open_report, open_save }
import ../helpers/stored { early_logbook }
import ../rules/game { Game }
import ../rules/logbook { Logbook }

with test_tabs

// It misses the farthest gate in a forked maze, and the nearest in one that's long and twisty.
fn uneven_game() -> Game {
  var book = Logbook()
  book.start(1)
  play_rounds(edit book, 32, order => {
    (route, rank) = (route_of(order), order.rank)
    is_missed = (route.forks == 4 and rank == :farthest)
      or (route.paces == 28 and route.bends >= 11 and rank == :nearest)
    (route.paces * 50 + route.bends * 10 + Int(rank) * 100 + 5, not is_missed)
  })

  book.finished[0]
}

test "the table has each kind of maze, with its mean look and its score" {
  tab = open_report([uneven_game()])
  expect listed_kinds(tab) == [
    "18 | 6–7 | 0 | 1.12 s | 4 of 4",
    "18 | 6–7 | 4 | 1.12 s | 3 of 4",
    "18 | 11–12 | 0 | 1.17 s | 4 of 4",
    "18 | 11–12 | 4 | 1.17 s | 3 of 4",
    "28 | 6–7 | 0 | 1.62 s | 4 of 4",
    "28 | 6–7 | 4 | 1.62 s | 3 of 4",
    "28 | 11–12 | 0 | 1.67 s | 3 of 4",
    "28 | 11–12 | 4 | 1.67 s | 2 of 4",
  ]
}

test "the picks are counted by how near the gate was" {
  // A made-up miss picks the nearest gate, or the second if the nearest is right.
  tab = open_report([uneven_game()])
  expect tab.texts(css(".picks :is(dt, dd)"))
    == ["Nearest", "10", "Second", "10", "Third", "8", "Farthest", "4"]
  expect tab.has_text(css(".picks"), "was right 8 times")
}

test "the report goes by the counts of the routes that were played" {
  var book = Logbook()
  book.start(1)
  while book.unfinished?.next_order() is some(order) {
    // Half of the answers are an early version's, and none of the rest has the extra bend.
    route = order.recipe.traits(has_extra_bend: false)
    counted = if order.rank is :nearest | :second { none } else { some(route) }
    book.record(Trial {
      ..made_up_answer(order, 1000 + 100 * Int(order.rank) - route.paces, true),
      counted,
    })
  }

  tab = open_report(book.finished)
  expect tab.texts(css("tbody td")).chunks(5).list().map(row => row[..3].join(" | ")) == [
    "16–18 | 5–6 | 0",
    "16–18 | 5–6 | 4",
    "16–18 | 11 | 0",
    "16–18 | 11 | 4",
    "28 | 5–6 | 0",
    "28 | 5–6 | 4",
    "28 | 11 | 0",
    "28 | 11 | 4",
  ]

  // The means are 22.5, 8.25 and 2.
  expect tab.has_text(css(".lead"), "On a route of 23 paces, 8 bends and 2 forks,")
  expect tab.has_text(css(".caption"), "had 18 paces")
  tab.resize(360, 640)
  expect not tab.overflows_horizontally(css("html"))
}

fn looks_in_table(tab: BrowserTab) -> List<Text> { tab.texts(css(".kinds td:nth-child(4)")) }

test "presses on Look sort the kinds by it, reverse them, and bring back their first order" {
  tab = open_save(early_logbook)
  tab.click("See your last report")
  first_order = listed_kinds(tab)
  shortest_first: List<Text> = [
    "1.50 s", "1.74 s", "1.86 s", "1.97 s", "2.46 s", "2.60 s", "2.63 s", "3.26 s",
  ]
  tab.click("Look")
  expect looks_in_table(tab) == shortest_first
    and listed_kinds(tab).sorted() == first_order.sorted()
  tab.click("Look")
  expect looks_in_table(tab) == shortest_first.reversed()
  tab.click("Look")
  expect listed_kinds(tab) == first_order
  expect looks_in_table(tab)[..3] == ["1.50 s", "1.97 s", "1.86 s"]
}
