// Tests that can go either way for a candidate.

import questions { Goal, plan }
import ./samples { Table, table_of }

fn car(lights: Str = "dim dim/bright bright") -> Table {
  table_of(
    [("battery", 6), ("cable", 2), ("starter", 2)],
    [("Lights", 1, lights), ("Volts", 4, "low ok ok"), ("Wiggle", 5, "no yes no")],
  )
}

test "a candidate is in a leaf for each outcome that it could give" {
  found = plan(car().problem())
  expect "{found.tree}" == """
    Lights
      dim -> Volts
        low -> battery
        ok -> cable
      bright -> Wiggle
        yes -> cable
        no -> starter
    """

  expect found.is_optimal and found.inseparable.is_empty()
}

test "a test that can't rule anyone out isn't asked, and branches follow the lists" {
  found = plan(
    table_of(
      [("pump", 1), ("valve", 1)],
      [("S", 0, "x/y y/x"), ("U", 3, "b/a/c a"), ("V", 2, "on on/off")],
    ).problem()
  )

  expect "{found.tree}" == """
    V
      on -> U
        b -> pump
        a -> pump or valve
        c -> pump
      off -> valve
    """

  expect found.is_optimal and found.inseparable == [["pump", "valve"]]
}

test "of two tests with the same lists the cheaper goes first, and the other still helps" {
  tests = [("dear", 3, "y/n n"), ("cheap", 2, "a/b a"), ("late", 2, "n/y n")]
  expect "{plan(table_of([("a", 1), ("b", 1)], tests).problem(), each(Goal.all)).tree}" == """
    cheap
      a -> late
        n -> dear
          y -> a
          n -> a or b
        y -> a
      b -> a
    """
}
