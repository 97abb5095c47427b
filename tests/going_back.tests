// Taking answers back.

import questions {
  Answer, Candidate, Goal, ImpossibleAnswer, NothingToTakeBack, Plan, Problem, Test, UnknownTest,
  plan,
}
import ../test/support/problems { Table }
import ./either_way_model { Job }
import ./model { averages }
import ./samples { Shape, car, table_of }

fn expect_first_plan(problem: Problem) {
  found = plan(problem)
  expect found == plan(car().problem())
  expect asks_first(found, "Lights")
  expect averages(found, 53, 10) and found.worst_cost == 6
}

fn asks_first(found: Plan, test: Str) -> Bool {
  found.tree is :ask(question) and question.test == test
}

test "after going back, the test can be given another answer" {
  var problem = car().problem()
  problem.record_answer("Lights", "bright")
  bright = plan(problem)
  expect "{bright.tree}" == "Wiggle\n  yes -> cable\n  no -> starter"
  expect averages(bright, 5, 1) and bright.worst_cost == 5

  expect problem.go_back() == Answer { test: "Lights", outcome: "bright" }
  expect_first_plan(problem)

  problem.record_answer("Lights", "dim")
  dim = plan(problem)
  expect "{dim.tree}" == "Volts\n  low -> battery\n  ok -> cable"
  expect averages(dim, 4, 1) and dim.worst_cost == 4
}

test "answers are taken back latest first, and the earlier ones stay in force" {
  var problem = car().problem()
  problem.record_answer("Volts", "ok")
  problem.record_answer("Lights", "bright")
  expect problem.go_back() == Answer { test: "Lights", outcome: "bright" }
  expect problem.record_answer("Volts", "low") fails ImpossibleAnswer { .. }
  found = plan(problem)
  expect "{found.tree}" == """
    Lights
      dim -> cable
      bright -> Wiggle
        yes -> cable
        no -> starter
    """

  expect averages(found, 475, 100) and found.worst_cost == 6
  expect problem.go_back() == Answer { test: "Volts", outcome: "ok" }
  expect_first_plan(problem)
}

test "a refused answer isn't recorded, and going back at the start is refused" {
  var problem = car().problem()
  expect problem.go_back() fails NothingToTakeBack {}
  problem.record_answer("Volts", "ok")
  expect problem.record_answer("Wiggle", "maybe") fails ImpossibleAnswer { .. }
  expect problem.record_answer("Horn", "loud") fails UnknownTest { .. }
  expect problem.go_back() == Answer { test: "Volts", outcome: "ok" }
  expect problem.go_back() fails NothingToTakeBack {}
  expect_first_plan(problem)
}

test "a repeat isn't recorded while its answer stands, and is after it's taken back" {
  var problem = car().problem()
  problem.record_answer("Volts", "ok")
  problem.record_answer("Lights", "bright")
  problem.record_answer("Volts", "ok")
  expect problem.go_back() == Answer { test: "Lights", outcome: "bright" }
  expect problem.go_back() == Answer { test: "Volts", outcome: "ok" }
  expect problem.go_back() fails NothingToTakeBack {}

  problem.record_answer("Volts", "ok")
  expect problem.go_back() == Answer { test: "Volts", outcome: "ok" }
}

test "going back gives a candidate the weight that an answer had shared out" {
  var problem = table_of(
    [("A", 6), ("B", 4), ("C", 2)],
    [("Noise", 9, "hum/quiet hum hum"), ("IsA", 1, "yes no no"), ("IsB", 1, "no yes no")],
  ).problem()

  problem.record_answer("Noise", "hum")
  expect asks_first(plan(problem), "IsB") and averages(plan(problem), 14, 9)
  problem.go_back()
  expect asks_first(plan(problem), "IsA") and averages(plan(problem), 3, 2)
  problem.record_answer("Noise", "quiet")
  expect plan(problem).tree == :leaf(["A"])
}

test "a sure answer that rules nobody out is recorded" {
  var problem = Problem.new(
    [
      Candidate { name: "bulb", weight: 7 },
      Candidate { name: "fuse", weight: 2 },
      Candidate { name: "wiring", weight: 1 },
    ],
    [
      Test { name: "New bulb works?", cost: 2, outcomes: ["yes", "no", "no"] },
      Test { name: "Fuse looks?", cost: 3, outcomes: ["fine", "blown", "fine"] },
    ],
  )

  problem.record_answer("New bulb works?", "yes")
  problem.record_answer("Fuse looks?", "fine")
  expect problem.go_back() == Answer { test: "Fuse looks?", outcome: "fine" }
  expect plan(problem).tree == :leaf(["bulb"])
  problem.go_back()
  expect averages(plan(problem), 29, 10) and plan(problem).worst_cost == 5
}

test "a test stays unavailable, whether it was marked before or after the answer" {
  (broken, goal) = (each("Lights", "Volts"), each(Goal.all))
  var problem = car().problem(), unanswered = car().problem()
  unanswered.mark_unavailable(broken)
  if each(true, false) { problem.mark_unavailable(broken) }
  problem.record_answer("Lights", "bright")
  problem.mark_unavailable(broken)

  expect problem.go_back() == Answer { test: "Lights", outcome: "bright" }
  expect problem.go_back() fails NothingToTakeBack {}
  expect plan(problem, goal) == plan(unanswered, goal)
  problem.record_answer("Lights", "dim")
  expect problem.possible == [0, 1]
}

test "going back doesn't bring back a test that was marked unavailable after the answer" {
  var problem = car().problem()
  problem.record_answer("Lights", "bright")
  problem.mark_unavailable("Volts")
  problem.go_back()
  found = plan(problem)
  expect asks_first(found, "Wiggle") and not "{found.tree}".contains("Volts")
  expect averages(found, 58, 10) and found.worst_cost == 6
}

// All that the user has said and not taken back. A test is its position.
data Diary { table: Table, answers: List<(Int, Text)> = [], broken: List<Int> = [] }

// It never goes back, but starts afresh and enters everything again.
fn Diary.job(self) -> Job {
  var job = Job.new(@table)
  for (test, outcome) in @answers { job = job.answered(test, outcome) }
  job.left.retain(test => not @broken.has(test))
  job
}

fn Diary.answer_to(self, test: Int) -> Text? { @answers.first_where(answer => answer.0 == test)?.1 }

fn Diary.accepts(self, test: Int, outcome: Text) -> Bool {
  if @answer_to(test) is some(standing) { return outcome == standing }
  not @job().answered(test, outcome).shares.is_empty()
}

fn Diary.expect_agrees(self, problem: Problem, goal: Goal) {
  (job, found) = (@job().replanned(), plan(problem, goal))
  job.expect_sound(found)
  job.expect_cheapest(goal, found.tree)
  for at, test in @table.tests {
    for outcome in ["0", "1", "2", "3"] {
      var trial = copy problem
      if @accepts(at, outcome) {
        trial.record_answer(test.name, outcome)
      } else {
        expect trial.record_answer(test.name, outcome) fails ImpossibleAnswer { .. }
      }
    }
  }
}

// `plans` has the plan from before each answer that stands, unless a test has broken since then.
fn Diary.go_back(edit self, edit problem: Problem, edit plans: List<Plan>, goal: Goal) {
  (test, outcome) = @answers.pop() else {
    expect problem.go_back() fails NothingToTakeBack {}
    return
  }

  expect problem.go_back() == Answer { test: @table.tests[test].name, outcome }
  if plans.pop() is some(before) { expect plan(problem, goal) == before }
}

// The numbers pick a test and an outcome, which may be impossible.
type Event = answered(u8, u8) | went_back | broke(u8)

test "after any answers, breakdowns and going back, it's as if only what stands had been entered" (
  shape: Shape,
  goal: Goal,
  events: [Event; 12],
) {
  set_time_limit(120s)
  table = shape.table(each(1, 3, Int.max_value()))  // The last has only sure outcomes.
  if table.tests.is_empty() { return }
  var problem = table.problem(), diary = Diary { table }, plans = List<Plan>()
  for event in events {
    match event {
      :answered(pick, number) => {
        test = Int(pick) % table.tests.size
        (name, outcome) = (table.tests[test].name, "{Int(number) % shape.outcomes}")
        if diary.accepts(test, outcome) {
          if diary.answer_to(test) is none {
            diary.answers.push((test, outcome))
            plans.push(plan(problem, goal))
          }

          problem.record_answer(name, outcome)
        } else {
          expect problem.record_answer(name, outcome) fails ImpossibleAnswer { .. }
        }
      }
      :went_back => diary.go_back(edit problem, edit plans, goal)
      :broke(pick) => {
        test = Int(pick) % table.tests.size
        problem.mark_unavailable(table.tests[test].name)
        diary.broken.push(test)
        plans.clear()
      }
    }

    diary.expect_agrees(problem, goal)
  }

  // This goes back to the start, and then tries once more.
  standing = diary.answers.size
  for _ in 0..=standing {
    diary.go_back(edit problem, edit plans, goal)
    diary.expect_agrees(problem, goal)
  }
}

test "an answer changes only its test's lists and who's possible, and going back restores them" {
  var problem = car().problem()
  tests = copy problem.tests
  expect_the_car_as_given(problem)

  problem.record_answer("Lights", "bright")
  expect problem.possible == [1, 2] and problem.tests.values() == tests.values()
  expect problem.lists.keys() == ["Lights"]
  expect problem.lists["Lights"] == [["bright"], ["bright"], ["bright"]]
  found = plan(problem)
  expect found.weighted_cost == 30 and found.total_weight == 6

  problem.go_back()
  expect problem.tests.values() == tests.values()
  expect_the_car_as_given(problem)
}

fn expect_the_car_as_given(problem: Problem) {
  expect problem.possible == [0, 1, 2] and problem.way_shares == [2, 1, 2]
  expect problem.tests["Lights"].outcomes == ["dim", "dim", "bright"]
  expect problem.lists.keys() == ["Lights"]
  expect problem.lists["Lights"] == [["dim"], ["dim", "bright"], ["bright"]]
  found = plan(problem)
  expect found.weighted_cost == 106 and found.total_weight == 20
}
