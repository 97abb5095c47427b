// The rules that hold however many answers have been recorded or taken back.

part of problem

// So the rule against overflow, which is about the start, covers every later plan.
internal proof fn Problem.shares_only_fall(self, candidate: Size) {
  require candidate < @candidates.size
  claim rules.share_of(self, candidate) <= @whole_share()

  rules.ways_are_a_product(@lists, candidate)

  // The ways at the start are a product over the same tests, and no list has grown since.
  rules.ways_are_a_product(@given_lists, candidate)
  lemmas.product_le(
    rules.names_in(@lists),
    name => rules.list_size(@lists, name, candidate),
    name => rules.list_size(@given_lists, name, candidate),
  )
}

// Whatever has been recorded or taken back, an answer that stands is all that those left can give.
pub proof fn answer_is_in_force(problem: Problem, test: Str) {
  require problem.answers.has(test)
  claim every candidate in problem.possible {
    problem.listed(test, candidate) == [problem.answers[test].outcome]
  }

  if problem.answers.position(test) is some(at) {
    entry = problem.answers.entry_list()[at]
    prove every candidate in problem.possible {
      rules.survives(candidate, entry.value, problem.first_outcomes_of(entry.key))
    }
  }
}

// Going straight back from a new answer leaves the very same problem, so every later call does too.
internal fn going_back_undoes(problem: Problem, test: Str, outcome: Str) -> ProofOnly<Bool> {
  proved require not problem.answers.has(test)
  claim never panics
  claim succeeds and result

  proof maps_go_by_entries()
  var job = copy problem
  job.record_answer(test, outcome) catch _ { return proof_only(identical(job, problem)) }
  taken = job.go_back()
  prove identical(job.answers, problem.answers)
  prove job.possible == problem.possible
  prove every name: Text { job.lists.get(name) == problem.lists.get(name) }
  prove identical(job.lists, problem.lists)
  proof_only(identical(job, problem) and taken.test == test and taken.outcome == outcome)
}
