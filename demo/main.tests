import system { FakeLog, FakeStdout }

test "the worker never sees the old balance, and the log tells the whole story" {
  var stdout = FakeStdout.new()
  code = with Console = edit stdout, Log = FakeLog.new() { main() }
  printed = stdout.out.utf8_lossy()
  expect code == 0 and not printed.contains("100 USD")
  expect printed.contains("task 1 can't read: the page was lost in incident #2")
  expect printed.ends_with("""
    60 of 64 frames are usable. The log:
      #0 frame 0 (clean_file, file 0 page 0) destroyed: reloaded from disk
      #1 frame 2 (anonymous) weakening: copied away
      #2 frame 1 (dirty_file, file 1 page 0) destroyed: data lost; task 0 warned; task 1 ended
      #3 frame 6 (kernel) destroyed, found by a scrub: machine halted; task 0 halted

    """)
}
