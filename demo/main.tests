import system { FakeLog, FakeStdout }

test "the roster is sorted, and tells the three Sams apart" {
  var stdout = FakeStdout.new()
  code = with Console = edit stdout, Log = FakeLog.new() { main() }
  expect code == 0
  expect stdout.out.utf8_lossy().lines() == [
    "SORTED                FORMAL              INFORMAL  SHORT",
    "Álvarez Ruiz, Lucía   Lucía Álvarez Ruiz  Lucía     Lucía",
    "Jones, Sam, Jr.       Sam Jones, Jr.      Sam       Sam J.",
    "Li Wei                Li Wei              Wei       Li Wei (member 6)",
    "Li Wei                Prof. Li            Wei       Li Wei (member 7)",
    "Smith, Sam            Dr. Smith           Sam       Sam Smith",
    "Stone, Sam Jean-Paul  Sam J.-P. Stone     Sam       Sam Stone",
    "Sukarno               Sukarno             Sukarno   Sukarno",
  ]
}
