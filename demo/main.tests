import system { FakeLog, FakeStdout }

test "the demo jumps, pages, and follows the focus" {
  var stdout = FakeStdout.new()
  code = with Console = edit stdout, Log = FakeLog.new() { main() }
  expect code == 0
  expect stdout.out.utf8_lossy() == """
    Jump to P
      8 Metropolis (Classics)
    > 9 Paddington (Family)
      10 Psycho (Classics)
      11 Psycho (Late Night)
    Page up
      4 The Fly (Late Night)
      5 The Iron Giant (Family)
      6 Jaws (Late Night)
      7 Matilda (Family)
    Late Night goes off, and the focus stays
      4 Matilda (Family)
      5 Metropolis (Classics)
    > 6 Paddington (Family)
      7 Psycho (Classics)
    Family goes off, and the focus moves on
      0 The Birds (Classics)
      1 Casablanca (Classics)
      2 Metropolis (Classics)
    > 3 Psycho (Classics)

    """
}
