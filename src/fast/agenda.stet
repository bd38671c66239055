// Runs the report's two days on all cores.
//
// The keeper's answers come one after another, but nearly all of them change nothing. So the scout
// goes on ahead with the likely answer to each question, while the trials for several are held side
// by side. Their results are taken in order, and if one differs, the day goes back to that
// question. The outcome is therefore the same on any number of cores.
import parallel
import ../day { Summary }
import ../figures { LockCount }
import ../timetable { Arrival, Timetable }
import ./inquiry { Inquiry, Step, Finding }
import ./packed_day
import ./scout { Question, Scout }
import ./trial { Trial }

// Work that's any further ahead is too likely to be thrown away.
const most_open_questions = 8

// Returns the day by routine, and with a keeper who has this patience.
pub fn both_days(
  lock_count: LockCount,
  patience: Size,
  timetable: Timetable,
  cores: Int = 1,
) -> (Summary, Summary) {
  require cores >= 1

  finished = parallel.work_through(
    Agenda.new(lock_count, patience, timetable.arrivals),
    at_once: min(cores, most_open_questions),
    next: agenda => agenda.next_job(),
    run: job => job.run(lock_count, timetable),
    finish: (agenda, result) => agenda.record(result),
  )

  finished.summaries()
}

type Agenda {
  is_routine_started: Bool = false,
  routine: Summary? = none,
  // This is none while the scout is out, and after it has reached the end of the day.
  scout: Scout?,
  looking_ahead: Summary? = none,
  inquiries: Deque<Inquiry> = Deque(),
  // The number of the first of those. Numbers aren't used again after the day goes back, so the
  // results of jobs that were out then are ignored.
  first_number: Int = 0,
  // The latest trial of starting now for each outlook. It only has to be played a little further to
  // do for the next question.
  forecasts: Map<Int, Trial> = Map(),
}

// The Ints are the numbers of inquiries.
type Job = routine | scout(Int, Scout) | step(Int, Step)

type Result =
  | routine(Summary)
  | asked(Int, Inquiry, Scout)
  | ended(Int, Summary)
  | found(Int, Finding)

fn Job.run(take self, lock_count: LockCount, timetable: Timetable) -> Result {
  match take self {
    :routine => :routine(packed_day.by_routine(lock_count, timetable))
    :scout(number, scout) => go_ahead(number, scout, timetable.arrivals)
    :step(number, step) => :found(number, step.run(timetable.arrivals))
  }
}

fn go_ahead(number: Int, take scout: Scout, arrivals: [Arrival]) -> Result {
  question = scout.next_question(arrivals) else return :ended(number, scout.summary())
  inquiry = Inquiry.new(question, copy scout)
  scout.answer(question, question.likely_answer)
  :asked(number, inquiry, scout)
}

fn Agenda.new(lock_count: LockCount, patience: Size, arrivals: [Arrival]) -> Agenda {
  Agenda { scout: Scout.new(lock_count, patience, arrivals) }
}

fn Agenda.next_number(self) -> Int { @first_number + @inquiries.size }

// The scout keeps two questions in hand, and otherwise the oldest question's work comes first.
fn Agenda.next_job(edit self) -> Job? {
  if @inquiries.count(inquiry => inquiry.is_new()) < 2 and @scouting_job() is some(job) {
    return job
  }

  // An outlook's forecast is passed down its questions in order.
  var outlook_in_use: Int? = none
  for index in 0..@inquiries.size {
    edit inquiry = @inquiries[index]
    outlook = inquiry.question.outlook
    if outlook_in_use != outlook and inquiry.is_ready_for_forecast() {
      return :step(@first_number + index, inquiry.forecast_step(@forecasts.swap_remove(outlook)))
    }

    if inquiry.next_step() is some(step) { return :step(@first_number + index, step) }
    if inquiry.may_need_forecast() { outlook_in_use = outlook }
  }

  if @is_routine_started { return none }
  @is_routine_started = true
  :routine
}

fn Agenda.scouting_job(edit self) -> Job? {
  if @inquiries.size >= most_open_questions { return none }
  :scout(@next_number(), try @scout.take())
}

fn Agenda.record(edit self, take result: Result) {
  match take result {
    :routine(summary) => @routine = summary
    :asked(number, inquiry, scout) => if number == @next_number() {
      @inquiries.push_back(inquiry)
      @scout = scout
    }
    :ended(number, summary) => if number == @next_number() { @looking_ahead = summary }
    :found(number, finding) => if edit @inquiries.get(number - @first_number) is some(inquiry) {
      if inquiry.record(finding) is some(forecast) {
        @forecasts[inquiry.question.outlook] = forecast
      }

      @close_inquiries()
    }
  }
}

fn Agenda.close_inquiries(edit self) {
  while @inquiries.first() is some(first) and first.is_complete() {
    inquiry = @inquiries.pop_front() else panic("there was a first inquiry")
    @first_number += 1
    outlook = inquiry.question.outlook
    @forecasts.retain((other, _) => other >= outlook)
    if inquiry.answer() != inquiry.question.likely_answer { @go_back_to(inquiry) }
  }
}

fn Agenda.go_back_to(edit self, take inquiry: Inquiry) {
  @first_number = @next_number() + 1
  @inquiries.clear()
  @forecasts.clear()
  @looking_ahead = none
  (scout, forecast) = inquiry.conclude()
  if take forecast is some(trial) { @forecasts[scout.outlook] = trial }
  @scout = scout
}

fn Agenda.summaries(self) -> (Summary, Summary) {
  (some(routine), some(looking_ahead)) =
    (@routine, @looking_ahead) else panic("the agenda ran out of jobs")
  (routine, looking_ahead)
}
