// Marks are written as letters here: g is good, b is bad, t is told and a dot is missing.
table mark_for(letter: u8) -> Mark {
  'g'  => :good
  'b'  => :bad
  't'  => :told
  else => :missing
}

fn due_in(letters: Str, needed: Int) -> List<Text> {
  due(letters.bytes.map(mark_for), needed).map(run => Text(letters[run.from..run.to]))
}

test "a call is due once a run is long enough, and not before" {
  expect due_in(each("", "...", "bb", "bbgb"), 3).is_empty()
  expect due_in("gbbb", 3) == ["bbb"]
}

test "a missing entry neither extends a run nor ends it" {
  expect due_in("b.b.", 3).is_empty()
  expect due_in("b..b.b", 3) == ["b..b.b"]
}

test "one run calls for one call, however long it gets" {
  expect due_in("bbbbbbb", 3) == ["bbbbbbb"]
  expect due_in(each("tttbbbb", "ttt.bbb", "bbbt"), 3).is_empty()
}

test "each run has a call of its own, which is still due after the run has ended" {
  expect due_in("bbgbbbg", 2) == ["bb", "bbb"]
  expect due_in("ttgbb", 2) == ["bb"]
}

test "leaving out what's missing or passed over changes nothing" (marks: List<Mark>) {
  needed = each(1..4)
  recorded = marks.filter(mark => mark is not :missing | :passed_over)
  expect due(marks, needed).map(run => marks[run.from..run.to].count(mark => mark == :bad))
    == due(recorded, needed).map(run => recorded[run.from..run.to].size)
}
