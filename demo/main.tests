import system { FakeLog, FakeStdout }

test "the demo converts a scene, and narrows a tool down to two conventions" {
  var stdout = FakeStdout.new()
  code = with Console = edit stdout, Log = FakeLog.new() { main() }
  expect code == 0
  printed = stdout.out.utf8_lossy()
  expect printed.contains("the rotation is [0.1, -0.5, 0.7, 0.5] and the indexes are [0, 2, 1].")
  expect printed.contains("is [-1, 2, 3, 0, 0.6, 0.8, -1, 0, 0, -1, 0.25, 0.75].")
  expect printed.contains("With 3 examples, 2 conventions fit.\n  right +y, up +z, forward +x;")
}
