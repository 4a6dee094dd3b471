import system { FakeLog, FakeStdout }

test "the reader's payment stays on top while the history fills" {
  var stdout = FakeStdout.new()
  code = with Console = edit stdout, Log = FakeLog.new() { main() }
  expect code == 0

  output = stdout.out.utf8_lossy()
  lines = output.lines()
  expect lines[..lines.size - 1].all(line => line.contains("payment 500 on top"))
  expect lines.last() == "1135 payments, 1135 of them settled"
}
