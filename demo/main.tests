import system { FakeStdout }

test "the demo shows a plan with certain giants, and then a refusal" {
  var stdout = FakeStdout.new()
  code = with Console = edit stdout { main() }
  expect code == 0

  printed = stdout.out.utf8_lossy()
  expect printed.contains("103      103  certain")
    and printed.contains("317 draws give a CV of 1.00%")
  expect printed.contains("nonresponse makes a CV of 0.005 unreachable")
}
