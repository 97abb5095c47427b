import system { FakeLog, FakeStdout }

test "the demo prints a plan, and another without the voltmeter" {
  var stdout = FakeStdout.new()
  code = with Console = edit stdout, Log = FakeLog.new() { main() }
  expect code == 0
  expect stdout.out.utf8_lossy() == """
    Headlights?
      dim -> Battery voltage?
        low -> flat battery
        ok -> loose cable
      bright -> Fuel gauge?
        ok -> Does it crank?
          no -> starter
          yes -> Is there a spark?
            yes -> fuel pump
            no -> coil or spark plugs
        empty -> no fuel
    That takes 5.28 minutes on average, and 13 at worst.
    No test separates coil from spark plugs.

    The headlights are dim, but the voltmeter is missing.
    Does a jump start work?
      yes -> flat battery
      no -> loose cable
    That takes 15.00 minutes on average, and 15 at worst.

    """
}
