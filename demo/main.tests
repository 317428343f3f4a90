import system { FakeLog, FakeStdout }

test "the deli joins a van that has left, and the farm is too far for its window" {
  var stdout = FakeStdout.new()
  code = with Console = edit stdout, Log = FakeLog.new() { main() }
  expect code == 0
  expect stdout.out.utf8_lossy() == """
    Van 1, 10 bags, 6:20 to 8:00
      6:30 Cafe
      7:00 School
      7:30 Hotel
    Van 2, 8 bags, 6:00 to 7:28
      6:12 Market
      7:00 Clinic
    Unserved: Farm

    The deli calls at 7:15, and van 1 takes it.
    Van 1, 12 bags, 6:20 to 8:11
      6:30 Cafe
      7:00 School
      7:30 Hotel
      7:47 Deli
    Van 2, 8 bags, 6:00 to 7:28
      6:12 Market
      7:00 Clinic
    Unserved: Farm

    """
}
