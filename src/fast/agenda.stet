// Runs a day with a keeper who looks ahead, by holding the trials for each of the scout's
// questions.
import ../day { Summary }
import ../timetable { Arrival, Timetable }
import ./lock_set { LockCount }
import ./scout { Question, Scout }
import ./trial { Trial }

pub fn looking_ahead(lock_count: LockCount, patience: Size, timetable: Timetable) -> Summary {
  arrivals = timetable.arrivals
  var scout = Scout.new(lock_count, patience, arrivals)
  while scout.next_question(arrivals) is some(question) {
    scout.answer(question, best_release(scout.present(), question, arrivals))
  }

  scout.summary()
}

// Returns none if it's best to start the lock now.
fn best_release(take present: Trial, question: Question, arrivals: [Arrival]) -> Int? {
  var branches = present.branches(question.lock, question.deadline, question.end, arrivals)
  if branches.is_empty() { return none }

  present.release(question.lock)
  var best: Int? = none, best_cost = present.cost_at(question.end, arrivals)
  for edit branch in branches {
    until = branch.canal.now
    cost = branch.cost_at(question.end, arrivals)
    if cost < best_cost { (best, best_cost) = (until, cost) }
  }

  best
}
