import system { FakeLog, FakeStdout }

const readme: [u8] = embed "../README.md"
const source: [u8] = embed "basics.stet"

test "README.md shows this code" {
  (_, code) = source.cut_bytes("import ")
  expect code is some(shown) and readme.contains(shown)
}

test "the example prints what its comments say" {
  var stdout = FakeStdout.new()
  code = with Console = edit stdout, Log = FakeLog.new() { main() }
  expect code == 0
  expect stdout.out.utf8_lossy().lines() == ["0, 8, 5", "1 whole, 0 broken", "hello"]
}
