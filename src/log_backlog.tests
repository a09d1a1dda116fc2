test "lines wait in order, and those that don't fit are counted" {
  var backlog = Backlog.new()
  long_line = "x".repeat(max_waiting_bytes)
  for line in ["first", long_line, "third", "fourth"] { backlog.add(line) }
  expect backlog.take_all()
    == "first\n{long_line}\n2 log lines were dropped, as nobody was reading them\n"
  expect backlog.take_all() is none

  backlog.add("fifth")
  expect backlog.take_all() == "fifth\n"
}
