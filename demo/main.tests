import system { FakeLog, FakeStdout }

test "the scene is captioned" {
  var stdout = FakeStdout.new()
  code = with Console = edit stdout, Log = FakeLog.new() { main() }
  expect code == 0
  expect stdout.out.utf8_lossy().trim_end() == """
    1s to 3.2s
      Keeper | When the storm reached the island,
    3.2s to 5.8s
      Keeper | the lamp had been dark for a week.
    5.8s to 9.05s
      Keeper | I climbed the tower
      Keeper | with a can of oil in one hand
    9.05s to 11.9s
      Keeper | and a box of wet matches in the other.
    12.5s to 14.53s
      Child  | Alone?
      Keeper | Dr. Lee came too.
    15.9s to 19s (too fast)
      Radio  | Gale warning for all northern waters,
      Radio  | increasing severe gale nine later.
    19s to 24.05s
      Keeper | Turn that thing off, and I'll tell
      Keeper | you what we saw from the top.
    """
}
