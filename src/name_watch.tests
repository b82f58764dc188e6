with Renames = RenameLog.new()

fn behind_another() -> NameWatch {
  var watch = NameWatch.new()
  watch.note_line(:before_reply)
  watch
}

test "every name is in doubt once more renames have been missed than are remembered" {
  var watch = behind_another()
  for _ in 0..1_000 { Renames.add("x", "y") }
  watch.check(["a"])

  for _ in 0..1_001 { Renames.add("x", "y") }
  for _ in 0..2 { expect watch.check(["a"]) fails :name_changed }
}

test "a connection can send any number of its own renames together" {
  var watch = behind_another()
  for i in 0..2_500 {
    watch.check(["n{i}", "n{i + 1}"])
    watch.log_own(Renaming.new("n{i}", "n{i + 1}"))
  }

  expect Renames.count() == 2_500 and watch.doubted == Set<Name>()
}

test "a rename whose outcome is unknown puts both of its names in doubt" {
  var watch = behind_another()
  _ = Renaming.new("a", "b")
  expect watch.check([each("a", "b")]) fails :name_changed
  watch.check(["c"])
}

test "a line that came during a reply is held back by just the renames since that reply began" {
  var watch = behind_another()
  Renames.add("a", "b")
  arrival = Arrival.during_reply(Renames.count())
  Renames.add("c", "d")
  watch.note_line(arrival)
  watch.check(["a"])
  expect watch.check(["c"]) fails :name_changed
}
