// How two answers compare, and the terms that the claims of `resolve` use.
part of locate

// Queries that differ only in filler get the same answer, apart from where their words are. Filler
// counts toward max_steps, so one of them may be refused.
pub proof fn filler_changes_nothing(places: Hierarchy, one: Str, other: Str, options: Options) {
  require filler.without_filler(words.split(one), places.index.vocabulary)
    == filler.without_filler(words.split(other), places.index.vocabulary)
  claim if places.resolve(one, options) succeeds and places.resolve(other, options) succeeds {
    say_the_same(places.resolve(one, options), places.resolve(other, options))
  }
}

// A limit on choices changes nothing in an answer but its question.
pub proof fn limit_changes_only_the_question(places: Hierarchy, query: Str, options: Options) {
  spec unlimited = Options { ..options, max_choices: none }
  claim if places.resolve(query, options) succeeds and places.resolve(query, unlimited) succeeds {
    differ_only_in_question(places.resolve(query, options), places.resolve(query, unlimited))
  }
}

// The next three are steps of `resolve`, in a form that claims can call.
fn Hierarchy.sift(self, query: Str) -> filler.Sifted {
  filler.sift(words.split(query), @index.vocabulary)
}

fn Hierarchy.findings_for(self, query: [words.Word], options: Options) -> Findings {
  proved require every word in query { not word.is_in_detail }

  var budget = Budget(options.max_steps)
  findings.find(@tree, @index, query, options.max_candidates, edit budget)
}

fn Hierarchy.evidence_for(self, query: [words.Word], options: Options) -> Evidence {
  proved require every word in query { not word.is_in_detail }

  findings.evidence_for(@tree, @index, query, Budget(options.max_steps))
}

// Whether only `words`, `ignored` and the positions of matches may differ.
spec fn say_the_same(a: Answer, b: Answer) -> Bool {
  (a.unused, a.best, a.confident, a.rivals) == (b.unused, b.best, b.confident, b.rivals)
    and (a.question, a.details) == (b.question, b.details)
    and a.candidates.size == b.candidates.size
    and every at, candidate in a.candidates {
      candidate == Candidate { ..b.candidates[at], matches: candidate.matches }
    }
}

spec fn differ_only_in_question(a: Answer, b: Answer) -> Bool {
  a == Answer { ..b, question: a.question }
}

// Whether `answer` has what was `found`, with its words moved to `positions`.
spec fn is_moved(answer: Answer, found: Findings, positions: [Size]) -> Bool {
  (answer.unused, answer.best, answer.details) == (found.unused, found.best, found.details)
    and (answer.confident, answer.rivals) == (found.confident, found.rivals)
    and renumbering.are_renumbered(answer.candidates, found.candidates, positions)
}
