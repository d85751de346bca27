import system { FakeLog, FakeStdout }

test "the certificate has a border of six strands, a rosette of nine, and two seals" {
  var stdout = FakeStdout.new()
  code = with Console = edit stdout, Log = FakeLog.new() { main() }
  expect code == 0
  svg = stdout.out.utf8_lossy()
  expect svg.starts_with("<svg") and svg.count("<polyline") == 17
}
