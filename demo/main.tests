import system { FakeLog, FakeStdout }

test "the stale pointer is explained in the same way both times, and the leak's line comes first" {
  var stdout = FakeStdout.new()
  code = with Console = edit stdout, Log = FakeLog.new() { main() }
  expect code == 0
  expect stdout.out.utf8_lossy().lines() == [
    "The scores add up to 42",
    "Oops: address 0x1000 is dead: whatever was there has been freed",
    "  the block of 16 bytes at 0x1000 was made at place 1, and freed at place 3",
    "100,000 nodes later, the newest is at 0x187a20",
    "Pages in use: 2 of 16",
    "Oops: address 0x1000 is dead: whatever was there has been freed",
    "  the block of 16 bytes at 0x1000 was made at place 1, and freed at place 3",
    "Oops: the heap doesn't have enough free pages for that block",
    "  line 8 has left 15 blocks, of 240 bytes, on 15 pages",
    "  line 2 has left 1 block, of 16 bytes, on 1 page",
    "  line 6 has left 1 block, of 16 bytes, on 1 page",
  ]
}
