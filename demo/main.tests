import system { FakeLog, FakeStdout }

test "the demo prints its deadlines and flags the late plan" {
  var stdout = FakeStdout.new()
  code = with Console = edit stdout, Log = FakeLog.new() { main() }
  expect code == 0
  expect stdout.out.utf8_lossy() == """
    With the standard period:
      due 2027-02-26, debited 2027-02-26, send by 2027-02-11
      due 2027-03-26, debited 2027-03-30, send by 2027-03-11
      due 2027-04-26, debited 2027-04-26, send by 2027-04-11
    With three banking days:
      due 2027-02-26, debited 2027-02-26, send by 2027-02-22 under Mandate 4471 of 2026-11-02
      due 2027-03-26, debited 2027-03-30, send by 2027-03-22 under Mandate 4471 of 2026-11-02
      due 2027-04-26, debited 2027-04-26, send by 2027-04-20 under Mandate 4471 of 2026-11-02
    Planned dates, with the standard period:
      due 2027-02-26, sent 2027-02-11: in time
      due 2027-03-26, sent 2027-03-15: late by 2 banking days

    """
}
