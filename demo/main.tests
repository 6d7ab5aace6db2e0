import system { FakeLog, FakeStdout }

test "the stale pointer fails in the same way both times" {
  var stdout = FakeStdout.new()
  code = with Console = edit stdout, Log = FakeLog.new() { main() }
  expect code == 0
  expect stdout.out.utf8_lossy().lines() == [
    "The scores add up to 42",
    "Oops: address 0x1000 is dead: whatever was there has been freed",
    "100,000 nodes later, the newest is at 0x187a20",
    "Pages in use: 2 of 16",
    "Oops: address 0x1000 is dead: whatever was there has been freed",
  ]
}
