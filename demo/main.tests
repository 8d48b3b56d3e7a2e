import system { FakeLog, FakeStdout }

test "the demo prints the textbook's answer" {
  var stdout = FakeStdout.new()
  code = with Console = edit stdout, Log = FakeLog.new() { main() }
  expect code == 0
  expect stdout.out.utf8_lossy() == """
    -> Test
    -> yes

    Test  Result   -> Drill
    yes   diffuse  -> no
    yes   open     -> yes
    yes   closed   -> yes
    no    none     -> yes

    The expected payoff is 45/2.
    Knowing Oil before Test would be worth 65/2.
    Knowing Oil before Drill would be worth 65/2.
    Result can't be observed until after Test, which influences it.

    """
}
