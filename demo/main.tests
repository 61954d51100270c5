import system { FakeLog, FakeStdout }

test "the collector counts every machine's delays" {
  var stdout = FakeStdout.new()
  code = with Console = edit stdout, Log = FakeLog.new() { main() }
  expect code == 0
  expect stdout.out.utf8_lossy().contains("network: 300,000 delays at scale 4\n")
}
