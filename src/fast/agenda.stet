// Runs a day with a keeper who looks ahead, by holding the trials for each of the scout's
// questions.
import ../day { Summary }
import ../timetable { Arrival, Timetable }
import ./lock_set { LockCount }
import ./scout { Question, Scout }
import ./trial { Trial }

pub fn looking_ahead(lock_count: LockCount, patience: Size, timetable: Timetable) -> Summary {
  arrivals = timetable.arrivals
  var scout = Scout.new(lock_count, patience, arrivals), forecast: Forecast? = none
  while scout.next_question(arrivals) is some(question) {
    scout.answer(question, best_release(scout.present(), question, edit forecast, arrivals))
  }

  scout.summary()
}

// A trial of starting a lock at once. It only has to be played a little further to do for the next
// question with the same outlook.
data Forecast { outlook: Int, trial: Trial }

fn Forecast.suits(self, question: Question) -> Bool {
  @outlook == question.outlook and @trial.canal.now <= question.end
}

// Returns none if it's best to start the lock now.
fn best_release(
  take present: Trial,
  question: Question,
  edit forecast: Forecast?,
  arrivals: [Arrival],
) -> Int? {
  var branches = present.branches(question.lock, question.deadline, question.end, arrivals)
  if branches.is_empty() { return none }

  var at_once = if forecast.take() is some(last) and last.suits(question) {
    last.trial
  } else {
    present
  }

  var best: Int? = none, best_cost = at_once.cost_at(question.end, arrivals)
  forecast = Forecast { outlook: question.outlook, trial: at_once }
  for edit branch in branches {
    until = branch.canal.now
    cost = branch.cost_at(question.end, arrivals)
    if cost < best_cost { (best, best_cost) = (until, cost) }
  }

  best
}
