// The command line: it sets up a day, and hands it to the command that was asked for.
import cli
import cores
import io
import screen_io { ScreenIo }
import terminal
import time { TimeOfDay }
import extra/term_ui as ui
import ./canal { Heading }
import ./clock
import ./day { Day }
import ./description
import ./dry_day
import ./fast/agenda
import ./figures { LockCount, draught, millimetre, usual_depth }
import ./layout { Layout }
import ./picture
import ./plan { Plan }
import ./report
import ./timetable { Arrival, Timetable }
import ./watch { Viewing }

const usual_lock_count = 4
const usual_boat_count = 40

// How long there is to put the terminal back after a signal.
const time_to_stop = 5s

type Millimetres = Int where draught / millimetre <= it <= usual_depth / millimetre

// A model canal whose keeper tries to save water.
data Options {
  locks: LockCount?,        // how many locks are in the chain (4, unless --canal is given)
  canal: cli.File?,         // a file that describes each lock and pond
  depth: Millimetres = 40,  // how deep each pond is in the morning
  boats: u16?,              // how many boats come at random (40, or none with --down or --up)
  seed: u64 = 1,            // which random day it is
  down: List<TimeOfDay>,    // add a boat that reaches the top lock then
  up: List<TimeOfDay>,      // add a boat that reaches the bottom lock then
  patience: u8 = 30,        // the most minutes that a lock is held to save water
  command: Command,
} where locks is none or canal is none, "--canal can't be used together with --locks"

Options is cli.Cli {
  depth as "--depth MM", down as "--down HH:MM", up as "--up HH:MM", command as "COMMAND"
}

type Command =
  | watch                  // animate the day in the terminal
  | show(time: TimeOfDay)  // print the side view at a time of day
  | report                 // compare the day's waits and pumping, with and without looking ahead

fn Options.timetable(self) -> Timetable {
  given = arrivals_at(@down, :down) + arrivals_at(@up, :up)
  random_count = @boats else if given.is_empty() { usual_boat_count } else { 0 }
  Timetable.new(Timetable.at_random(random_count, @seed).arrivals + given)
}

fn arrivals_at(times: [TimeOfDay], heading: Heading) -> List<Arrival> {
  times.map(moment => Arrival { due: clock.tick_at(moment), heading })
}

fn Options.layout(self) -> Layout {
  layout = match @canal {
    some(file) => description.parse(io.read(file.path()))
    none => Layout.usual(@locks else usual_lock_count)
  }

  layout.at_depth(@depth * millimetre)
}

fn Options.plan(self) -> Plan {
  Plan { layout: @layout(), patience: Int(@patience) * clock.minute, timetable: @timetable() }
}

fn animate(take day: Day) -> u8 {
  var viewing = Viewing.new(day)
  (ending, received) = terminal.full_screen(time_to_stop, screen => with ScreenIo = screen.io() {
    ui.run_without_undo(ui.Options { uses_mouse: false }, (edit provider) => {
      with ui.View = edit provider { viewing.show() }
    })
  }) catch e {
    return io.report(1, "canal: can't use the terminal, so try `canal show 12:00`: {e}")
  }

  if received is some(signal) { Signals.exit_with_signal(signal) }
  match ending {
    :quit => 0
    :interrupted => 130  // as a shell reports Ctrl-C
  }
}

fn print_picture(take start: Day, moment: TimeOfDay) {
  var day = start
  day.run_until(clock.tick_at(moment))
  Console.print(picture.still(day, terminal.palette(:output)))
}

// The fast copy only has the usual locks, ponds and depth, on which a canal never runs dry.
fn print_usual_report(plan: Plan) {
  (routine, looking_ahead) =
    agenda.both_days(plan.layout.lifts.size, plan.patience, plan.timetable, cores.count())
  Console.print(report.comparison(routine, looking_ahead))
}

// Any other report plays the very day that `watch` does.
fn print_played_report(plan: Plan, is_described: Bool) {
  (routine, looking_ahead) = dry_day.finish_both(plan)
  if is_described {
    Console.print(report.comparison_by_lock(routine, looking_ahead))
  } else {
    Console.print(report.comparison(routine.summary(), looking_ahead.summary()))
  }
}

fn run(options: Options, plan: Plan) -> u8 {
  // `watch` and `show` never play a whole day through without saying something first.
  claim before Day.finish(_) { options.command is :report or io.print_error called }

  shown = plan.shown_method()
  match options.command {
    :watch => {
      dry_day.rehearse(plan, shown)
      return animate(plan.day(shown))
    }
    :show(moment) => {
      dry_day.rehearse(plan, shown)
      print_picture(plan.day(shown), moment)
    }
    :report if options.canal is none and plan.layout.depth == usual_depth =>
      print_usual_report(plan)
    :report => print_played_report(plan, is_described: options.canal is not none)
  }

  0
}

fn main() -> u8 {
  options = cli.read<Options>("canal") catch e { return cli.report(e) }
  plan = options.plan() catch e { return io.report(2, "canal: {e}") }
  run(options, plan) catch too_dry {
    io.print_error(too_dry.message())
    2
  }
}
