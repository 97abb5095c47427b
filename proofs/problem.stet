// The rules for going back, which are about more than one call.

part of problem

// Whatever has been recorded or taken back, an answer that stands is all that those left can give.
pub proof fn answer_is_in_force(problem: Problem, test: Str) {
  require problem.answers.has(test)
  claim every candidate in problem.possible {
    problem.listed(test, candidate) == [problem.answers[test].outcome]
  }

  if problem.answers.position(test) is some(at) {
    entry = problem.answers.entry_list()[at]
    prove every candidate in problem.possible {
      rules.survives(candidate, entry.value, problem.outcomes_of(entry.key))
    }
  }
}

// Going straight back from a new answer leaves the very same problem, so every later call does too.
internal fn going_back_undoes(problem: Problem, test: Str, outcome: Str) -> ProofOnly<Bool> {
  proved require not problem.answers.has(test)
  claim never panics
  claim succeeds and result

  proof maps_go_by_entries()
  var job = copy problem
  job.record_answer(test, outcome) catch _ { return proof_only(identical(job, problem)) }
  taken = job.go_back()
  prove identical(job.answers, problem.answers)
  prove job.possible == problem.possible
  prove every name: Text { job.lists.get(name) == problem.lists.get(name) }
  prove identical(job.lists, problem.lists)
  proof_only(identical(job, problem) and taken.test == test and taken.outcome == outcome)
}
