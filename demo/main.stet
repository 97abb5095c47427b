// Works out why a car won't start, and then replans when the voltmeter turns out to be missing.

import questions { Candidate, Plan, Problem, Test, plan }

fn car_that_wont_start() -> Problem {
  // The weights are how often each fault was seen, and the costs are minutes.
  faults: List<Candidate> = [
    Candidate { name: "flat battery", weight: 45 },
    Candidate { name: "loose cable", weight: 15 },
    Candidate { name: "starter", weight: 10 },
    Candidate { name: "no fuel", weight: 12 },
    Candidate { name: "fuel pump", weight: 8 },
    Candidate { name: "coil", weight: 6 },
    Candidate { name: "spark plugs", weight: 4 },
  ]

  // Each test has an outcome for each fault, in the order above.
  Problem.new(faults, [
    check("Does it crank?", 1, "no no no yes yes yes yes"),
    check("Headlights?", 1, "dim dim bright bright bright bright bright"),
    check("Battery voltage?", 3, "low ok ok ok ok ok ok"),
    check("Does a jump start work?", 15, "yes no no no no no no"),
    check("Fuel gauge?", 1, "ok ok ok empty ok ok ok"),
    check("Is there a spark?", 10, "no no no yes yes no no"),
    check("Fuel pressure?", 20, "low low ok low low ok ok"),
  ])
}

fn check(name: Str, minutes: Int, outcomes: Str) -> Test {
  Test { name, cost: minutes, outcomes: outcomes.words().map(word => "{word}") }
}

fn show(found: Plan) {
  Console.print("{found.tree}")
  average = found.average_cost().to_fixed(2)
  Console.print("That takes {average} minutes on average, and {found.worst_cost} at worst.")
  for group in found.inseparable { Console.print("No test separates {group.join(" from ")}.") }
}

fn main() {
  var problem = car_that_wont_start()
  show(plan(problem, :average))

  Console.print("\nThe headlights are dim, but the voltmeter is missing.")
  problem.record_answer("Headlights?", "dim")
  problem.mark_unavailable("Battery voltage?")
  show(plan(problem, :average))
}
