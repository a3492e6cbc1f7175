// What happened at one registry, for the operator. It names no applicant.

pub data Tally { registry: Text, lookups: Int = 0, unanswered: Int = 0, last_problem: Text? = none }

pub fn Tally.note_problem(edit self, problem: Str) {
  @unanswered += 1
  @last_problem = problem
}

pub fn Tally.summary(self, was_given_up_on: Bool) -> Text {
  var line = "{@registry}: {@lookups.with_noun("lookup", "lookups")}"
  if @last_problem is some(problem) {
    line.add(", {@unanswered.with_commas()} unanswered (the last: {problem})")
  }

  if was_given_up_on { line.add(", and then it was given up on") }
  line
}
