import system { FakeLog, FakeStdout }

test "the demo shows exact counts nearby, and estimates farther out" {
  set_time_limit(120s)
  var stdout = FakeStdout.new()
  code = with Console = edit stdout, Log = FakeLog.new() { main() }
  expect code == 0
  expect stdout.out.utf8_lossy() == """
    Ann's sketch remembers 134 of the 4999 others.
    Within 2 hops: exactly 8 (doctors: exactly 1)
    Within 4 hops: exactly 32 (doctors: exactly 5)
    Within 6 hops: about 140 (doctors: about 10)
    Within 8 hops: about 749 (doctors: about 59)
    Within 10 hops: about 2544 (doctors: about 382)
    Ann's closeness is about 397.
    Two people are about 8.7 hops apart on average.
    Nine pairs in ten are within 11 hops.

    """
}
