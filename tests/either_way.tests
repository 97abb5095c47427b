// Tests that can go either way for a candidate.

import questions { Goal, ImpossibleAnswer, ListError, Problem, ProblemError, Test, plan }
import ../test/support/problems { Table }
import ./model { averages }
import ./samples { car, table_of }

test "a candidate is in a leaf for each outcome that it could give" {
  found = plan(car().problem())
  expect "{found.tree}" == """
    Lights
      dim -> Volts
        low -> battery
        ok -> cable
      bright -> Wiggle
        yes -> cable
        no -> starter
    """

  expect found.is_optimal and found.inseparable.is_empty()
  expect averages(found, 53, 10) and found.average_cost() == 5.3 and found.worst_cost == 6
}

test "the two goals differ after a sure answer" {
  var problem = car().problem()
  problem.record_answer("Volts", "ok")
  average = plan(problem)
  expect "{average.tree}" == """
    Lights
      dim -> cable
      bright -> Wiggle
        yes -> cable
        no -> starter
    """

  expect average.is_optimal and averages(average, 475, 100) and average.worst_cost == 6
  worst_case = plan(problem, :worst_case)
  expect "{worst_case.tree}" == "Wiggle\n  yes -> cable\n  no -> starter"
  expect worst_case.is_optimal and worst_case.worst_cost == 5
}

test "inseparable groups may overlap" {
  var problem = car().problem()
  problem.mark_unavailable("Wiggle")
  first = plan(problem)
  expect "{first.tree}" == """
    Lights
      dim -> Volts
        low -> battery
        ok -> cable
      bright -> cable or starter
    """

  expect first.inseparable == [["cable", "starter"]]
  expect first.is_optimal and averages(first, 38, 10) and first.worst_cost == 5

  problem.mark_unavailable("Volts")
  second = plan(problem)
  expect "{second.tree}" == "Lights\n  dim -> battery or cable\n  bright -> cable or starter"
  expect second.inseparable == [["battery", "cable"], ["cable", "starter"]]
  expect second.is_optimal and averages(second, 1, 1) and second.worst_cost == 1
}

test "a group that's in several leaves is listed once" {
  found = plan(table_of([("a", 1), ("b", 1), ("c", 1)], [("t", 1, "x/y y/x z")]).problem())
  expect "{found.tree}" == "t\n  x -> a or b\n  y -> a or b\n  z -> c"
  expect found.inseparable == [["a", "b"]]
}

test "a test that has been answered keeps its answer, and isn't asked again" {
  var problem = car().problem()
  problem.record_answer("Lights", "dim")
  expect problem.record_answer("Lights", "bright") fails ImpossibleAnswer {
    test: "Lights",
    outcome: "bright",
  }

  first = plan(problem)
  expect "{first.tree}" == "Volts\n  low -> battery\n  ok -> cable"
  expect first.is_optimal and averages(first, 4, 1) and first.worst_cost == 4

  problem.mark_unavailable("Volts")
  problem.mark_unavailable("Wiggle")
  second = plan(problem)
  expect second.tree == :leaf(["battery", "cable"])
  expect second.is_optimal and second.weighted_cost == 0 and second.worst_cost == 0
}

fn noisy(a: Int, b: Int, c: Int) -> Problem {
  table_of(
    [("A", a), ("B", b), ("C", c)],
    [("Noise", 9, "hum/quiet hum hum"), ("IsA", 1, "yes no no"), ("IsB", 1, "no yes no")],
  ).problem()
}

test "a recorded answer shares out the weight once, even if every weight is 0" {
  first = plan(noisy(6, 4, 2))
  expect "{first.tree}" == "IsA\n  yes -> A\n  no -> IsB\n    yes -> B\n    no -> C"
  expect first.is_optimal and averages(first, 3, 2)

  (a, b, c, over, under) = each((6, 4, 2, 14, 9), (0, 0, 0, 8, 5))
  var problem = noisy(a, b, c)
  for _ in 0..2 { problem.record_answer("Noise", "hum") }
  second = plan(problem)
  expect "{second.tree}" == "IsB\n  no -> IsA\n    yes -> A\n    no -> C\n  yes -> B"
  expect second.is_optimal and averages(second, over, under)
}

test "a bad list is refused by name, and a list of one is a sure outcome" {
  var empty = car()
  empty.tests[0].outcomes[1] = []
  expect empty.problem() fails ListError.empty("Lights", "cable")
  expect car("dim dim/dim bright").problem() fails ListError.repeated("Lights", "cable")

  sure = Problem.new(car().candidates, [
    Test { name: "Lights", cost: 1, outcomes: ["dim", "dim", "bright"] },
    Test { name: "Volts", cost: 4, outcomes: ["low", "ok", "ok"] },
    Test { name: "Wiggle", cost: 5, outcomes: ["no", "yes", "no"] },
  ])

  goal = each(Goal.all)
  expect plan(car("dim dim bright").problem(), goal) == plan(sure, goal)
}

test "a test that can't rule anyone out isn't asked, and branches follow the lists" {
  found = plan(
    table_of(
      [("pump", 1), ("valve", 1)],
      [("S", 0, "x/y y/x"), ("U", 3, "b/a/c a"), ("V", 2, "on on/off")],
    ).problem()
  )

  expect "{found.tree}" == """
    V
      on -> U
        b -> pump
        a -> pump or valve
        c -> pump
      off -> valve
    """

  expect found.is_optimal and found.inseparable == [["pump", "valve"]]
  expect averages(found, 425, 100) and found.worst_cost == 5
}

test "of two tests with the same lists the cheaper goes first, and the other still helps" {
  tests = [("dear", 3, "y/n n"), ("cheap", 2, "a/b a"), ("late", 2, "n/y n")]
  expect "{plan(table_of([("a", 1), ("b", 1)], tests).problem(), each(Goal.all)).tree}" == """
    cheap
      a -> late
        n -> dear
          y -> a
          n -> a or b
        y -> a
      b -> a
    """
}

test "the greedy tree isn't drawn to a test whose answer is mostly chance" {
  table = table_of(
    [("a", 1), ("b", 1), ("c", 1), ("d", 1)],
    [
      ("rough", 1, "p/q/r/s p/q/r/s p/q/r/s p/q/r/t"),
      ("high", 2, "n n y y"),
      ("odd", 2, "n y n y"),
    ],
  )

  expect averages(plan(table.problem(), max_steps: 0), 4, 1)
}

// The quick test ranks first, though it only adds to the worst case. The dear one has most
// outcomes.
test "of two tests that would finish, even the greedy tree asks the cheaper" {
  table = table_of(
    [("a", 1), ("b", 1), ("c", 1)],
    [("quick", 1, "y/n n n"), ("dear", 60, "p/q r s"), ("scan", 50, "p q r")],
  )

  found = plan(table.problem(), :worst_case, max_steps: 0)
  expect "{found.tree}" == "scan\n  p -> a\n  q -> b\n  r -> c"
}

test "a bad cost is reported before a bad list, and a list's length before its repeats" {
  var table = car()
  table.tests[0].outcomes[1] = []
  table.tests[2].cost = -1
  expect table.problem() fails ProblemError.negative_cost("Wiggle")

  table = car()
  table.tests[0].outcomes[1] = List.filled(33, "dim")
  expect table.problem() fails ListError.too_long("Lights", "cable")
}

// The first candidate may or may not show each symptom, and the second shows none.
fn symptoms(count: Size) -> Table {
  names = List.filled_by(count, at => "t{at}")
  table_of([("a", 1), ("b", 1)], names.map(name => (name[..], 1, "yes/no no")))
}

test "19 symptoms that may not show are all asked about, and 20 make too many ways" {
  found = plan(symptoms(19).problem(), each(Goal.all))
  expect found.is_optimal and found.worst_cost == 19 and found.inseparable == [["a", "b"]]
  expect symptoms(20).problem() fails ListError.too_many_ways
}

test "the empty text is an outcome like any other" {
  var table = table_of([("a", 1), ("b", 1)], [("t", 1, "")])
  table.tests[0].outcomes = [[""], ["", "x"]]
  var problem = table.problem()
  expect "{plan(problem).tree}" == "t\n   -> a or b\n  x -> b"

  problem.record_answer("t", "")
  found = plan(problem)
  expect found.tree == :leaf(["a", "b"]) and found.worst_cost == 0 and found.weighted_cost == 0
}
