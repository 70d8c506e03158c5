fn saved_name(name: Str) -> Text? { `{"name":` + json.quote(name) + "}" }

fn roster_of(texts: [Text?]) -> Roster {
  Roster.read(List.filled_by(texts.size, i => (i, texts[i])))
}

fn Roster.names(self) -> List<Text> { @players.map(player => "{player.name}") }

fn ann_and_ben() -> Roster { roster_of([saved_name("Ann"), saved_name("Ben")]) }

test "a name is trimmed, and is otherwise kept as it's typed" {
  (typed, name) = each(
    ("  Cy ", "Cy"),
    ("\u{a0}Cy\u{3000}", "Cy"),
    ("<b>Cy</b>", "<b>Cy</b>"),
    ("A nn", "A nn"),
    (" {"x".repeat(20)} ", "x".repeat(20)),
    ("e\u{301}".repeat(20), "e\u{301}".repeat(20)),
    ("\u{1f469}\u{200d}\u{1f33e}".repeat(20), "\u{1f469}\u{200d}\u{1f33e}".repeat(20)),
  )
  var roster = ann_and_ben()
  id = roster.add(typed, 5)
  expect roster.names() == ["Ann", "Ben", name] and id == 7
  expect roster_of(roster.players.map(player => some(player.name_text()))).names() == roster.names()
}

test "a name that's blank, too long or taken is refused, and changes nothing" {
  var roster = roster_of([saved_name("Ann"), saved_name("Ben"), saved_name("\u{c9}va")])
  (typed, why) = each(
    ("", Refusal.blank),
    ("   ", Refusal.blank),
    ("x".repeat(21), Refusal.too_long),
    ("ann", Refusal.taken),
    (" ANN ", Refusal.taken),
    ("e\u{301}VA", Refusal.taken),
  )
  before = copy roster
  var reasons = List<Refusal>()
  _ = roster.add(typed, 0) catch refusal { reasons.push(refusal) }
  roster.rename(1, typed) catch refusal { reasons.push(refusal) }
  expect reasons == [why, why] and roster == before
}

test "a player may change the case of their own name" {
  var roster = ann_and_ben()
  roster.rename(1, "BEN")
  expect roster.names() == ["Ann", "BEN"]
  expect roster.rename(2, "Cy") fails Refusal.forgotten
}

test "a ninth player is refused" {
  var roster = ann_and_ben()
  for number in 3..=8 { _ = roster.add("P{number}", 0) }
  expect roster.add("Ida", 0) fails Refusal.too_many
}

test "a name that can't be read becomes Player N, with the lowest N that nobody has" {
  unreadable: Text? = each(
    none,
    some(`{"name":"Be`),
    some(`{"name":7}`),
    saved_name(""),
    saved_name(" Ben"),
    saved_name("x".repeat(21)),
    saved_name("ANN"),
  )
  expect roster_of([saved_name("Ann"), unreadable]).names() == ["Ann", "Player 1"]
  expect roster_of([
    saved_name("Ann"),
    unreadable,
    saved_name("PLAYER 1"),
    none,
    saved_name("Player 3"),
  ]).names() == ["Ann", "Player 2", "PLAYER 1", "Player 4", "Player 3"]
}
