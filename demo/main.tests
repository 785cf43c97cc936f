import system { FakeLog, FakeStdout }

test "the demo's batch is ready before the operator steps in, and again at the end" {
  var stdout = FakeStdout.new()
  code = with Console = edit stdout, Log = FakeLog.new() { main() }
  expect code == 0

  chart = stdout.out.utf8_lossy()
  for row in ["  0  melting  auto", " 20  cooling  auto", " 41  ready    auto", " 60  ready"] {
    expect chart.contains("\n{row}")
  }

  expect chart.contains("\n 44  ready    by hand      0%")
  expect chart.contains("\n 45  holding  auto         0%")
}
