import ../timetable { Timetable }

type FewLocks = Int where 3 <= it <= 6

// Every third question is answered with a hold, whether or not that's wise.
test "questions with the same outlook lead to the same future" (lock_count: FewLocks, seed: u64) {
  arrivals = Timetable.at_random(24, seed).arrivals
  var scout = Scout.new(lock_count, 100, arrivals), earlier: (Int, Trial)? = none, asked = 0
  while scout.next_question(arrivals) is some(question) {
    if earlier is some((outlook, trial)) and outlook == question.outlook {
      var first = copy trial, second = scout.present()
      expect first.cost_at(question.end, arrivals) == second.cost_at(question.end, arrivals)
    }

    earlier = (question.outlook, scout.present())
    asked += 1
    scout.answer(question, if asked % 3 == 0 { question.deadline } else { question.likely_answer })
  }
}
