import system { FakeLog, FakeStdout }

test "the hill has the same area once it has all arrived" {
  var stdout = FakeStdout.new()
  code = with Console = edit stdout, Log = FakeLog.new() { main() }
  expect code == 0
  printed = stdout.out.utf8_lossy()
  expect printed.starts_with("Sending 20000 triangles, with an area of 11252.3\n")
  expect printed.ends_with("Received 20000 triangles, with an area of 11252.3\n")
}
