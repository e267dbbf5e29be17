import system { FakeLog, FakeStdout }

test "the demo returns three huge pages whole, and then breaks up one" {
  var stdout = FakeStdout.new()
  code = with Console = edit stdout, Log = FakeLog.new() { main() }
  expect code == 0
  expect stdout.out.utf8_lossy().lines().last_items(6) == [
    "Asked for 40 pages and at most 0 broken, it gives 36: 3 whole, 0 broken.",
    "  #######.....  ____________  ____________  ____________  .....####...  11 used, 13 free, 36 released",
    "Asked for 4 pages and at most 1 broken, it gives 8: 0 whole, 1 broken.",
    "  #######.....  ____________  ____________  ____________  _____####___  11 used, 5 free, 44 released",
    "",
    "The run in the tail still says hello.",
  ]
}
