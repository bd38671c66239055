// The trials for one of the scout's questions, as steps that can be run apart and in any order.
import ../timetable { Arrival }
import ./scout { Question, Scout }
import ./trial { Trial }

type Progress = not_started | started | done

pub type Inquiry {
  pub readonly question: Question,
  // The scout as it was when it asked.
  scout: Scout,
  // First the lock is kept waiting, to find the times at which it would gain a boat.
  search: Progress = :not_started,
  // Then a trial of releasing it at each of those times is played out, and so is one of starting it
  // now, which is the forecast. Most often nobody comes, and then there's no need for that.
  unplayed: List<Trial> = [],
  forecast: Progress = :not_started,
  costs_to_come: Int = 0,
  best: Choice? = none,
  // How the best choice was played out, if it's a hold.
  future_if_held: Trial? = none,
}

// A time to release the lock, or none for starting it now.
data Choice { until: Int?, cost: Int }

// The sooner of two that cost the same is better.
fn Choice.is_better_than(self, other: Choice) -> Bool {
  if @cost != other.cost { return @cost < other.cost }
  until = @until else return true
  other.until is some(later) and until < later
}

pub type Step = search(Trial, Question) | play(Trial, Question) | forecast(Trial, Question)
pub type Finding = branches(List<Trial>) | played(Choice, Trial)

pub fn Step.run(take self, arrivals: [Arrival]) -> Finding {
  match take self {
    :search(trial, question) =>
      :branches(trial.branches(question.lock, question.deadline, question.end, arrivals))
    :play(trial, question) => {
      var branch = trial
      until = branch.canal.now
      cost = branch.cost_at(question.end, arrivals)
      :played(Choice { until, cost }, branch)
    }
    :forecast(trial, question) => {
      var forecast = trial
      cost = forecast.cost_at(question.end, arrivals)
      :played(Choice { until: none, cost }, forecast)
    }
  }
}

pub fn Inquiry.new(question: Question, take scout: Scout) -> Inquiry { Inquiry { question, scout } }

pub fn Inquiry.is_new(self) -> Bool { @search is :not_started }

pub fn Inquiry.is_complete(self) -> Bool { @search is :done and @costs_to_come == 0 }

pub fn Inquiry.may_need_forecast(self) -> Bool { @forecast is not :done }

pub fn Inquiry.is_ready_for_forecast(self) -> Bool {
  @search is :done and @forecast is :not_started
}

// `earlier` has to be from a question with the same outlook.
pub fn Inquiry.forecast_step(edit self, take earlier: Trial?) -> Step {
  @forecast = :started
  if take earlier is some(trial) and trial.canal.now <= @question.end {
    return :forecast(trial, @question)
  }

  :forecast(@scout.present(), @question)
}

// Any step but the forecast.
pub fn Inquiry.next_step(edit self) -> Step? {
  if not @is_new() { return :play(try @unplayed.pop(), @question) }
  @search = :started
  :search(@scout.present(), @question)
}

// Gives back the forecast, if that's what was played.
pub fn Inquiry.record(edit self, take finding: Finding) -> Trial? {
  match take finding {
    :branches(branches) => {
      @search = :done
      if branches.is_empty() { @forecast = :done } else { @costs_to_come = branches.size + 1 }
      @unplayed = branches
    }
    :played(choice, trial) => {
      @costs_to_come -= 1
      is_best = not (@best is some(best) and best.is_better_than(choice))
      if is_best { (@best, @future_if_held) = (choice, none) }
      if choice.until is none {
        @forecast = :done
        return trial
      }

      if is_best { @future_if_held = trial }
    }
  }

  none
}

pub fn Inquiry.answer(self) -> Int? { @best?.until }

// Returns the scout, once it has been given the answer, and any forecast for its new outlook.
pub fn Inquiry.conclude(take self) -> (Scout, Trial?) {
  (question, answer, forecast) = (@question, @answer(), @future_if_held.take())
  var scout = take @scout
  scout.answer(question, answer)
  if scout.has_just_stalled() { (scout, none) } else { (scout, forecast) }
}
