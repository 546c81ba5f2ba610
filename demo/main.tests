import system { FakeLog, FakeStdout }

test "the backup promotes nothing, and the second week's work displaces the first's" {
  var stdout = FakeStdout.new()
  code = with Console = edit stdout, Log = FakeLog.new() { main() }
  expect code == 0

  story = stdout.out.utf8_lossy()
  expect story.contains("a backup read all of harbor\nWeek 2, day 1")
  expect story.contains("promoted harbor 30000..33000") and story.contains("in place of forest")
}
