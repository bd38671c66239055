// The command line: it sets up a day, and hands it to the command that was asked for.
import cli
import cores
import io
import screen_io { ScreenIo }
import terminal
import time { TimeOfDay }
import extra/term_ui as ui
import ./canal { Heading }
import ./clock
import ./day { Day }
import ./fast/agenda
import ./layout { Layout }
import ./picture
import ./report
import ./timetable { Arrival, Timetable }
import ./watch { Viewing }

const usual_boat_count = 40

// How long there is to put the terminal back after a signal.
const time_to_stop = 5s

type LockCount = Int where 1 <= it <= 255

// A model canal whose keeper tries to save water.
data Options {
  locks: LockCount = 4,   // how many locks are in the chain
  boats: u16?,            // how many boats come at random (40, or none with --down or --up)
  seed: u64 = 1,          // which random day it is
  down: List<TimeOfDay>,  // add a boat that reaches the top lock then
  up: List<TimeOfDay>,    // add a boat that reaches the bottom lock then
  patience: u8 = 30,      // the most minutes that a lock is held to save water
  command: Command,
}

Options is cli.Cli {
  down as "--down HH:MM", up as "--up HH:MM", command as "COMMAND"
}

type Command =
  | watch                  // animate the day in the terminal
  | show(time: TimeOfDay)  // print the side view at a time of day
  | report                 // compare the day's waits and pumping, with and without looking ahead

fn Options.timetable(self) -> Timetable {
  given = arrivals_at(@down, :down) + arrivals_at(@up, :up)
  random_count = @boats else if given.is_empty() { usual_boat_count } else { 0 }
  Timetable.new(Timetable.at_random(random_count, @seed).arrivals + given)
}

fn arrivals_at(times: [TimeOfDay], heading: Heading) -> List<Arrival> {
  times.map(moment => Arrival { due: clock.tick_at(moment), heading })
}

fn Options.day(self) -> Day {
  Day.new(Layout.usual(@locks), Int(@patience) * clock.minute, @timetable())
}

fn animate(options: Options) -> u8 {
  var viewing = Viewing.new(options.day())
  (ending, received) = terminal.full_screen(time_to_stop, screen => with ScreenIo = screen.io() {
    ui.run_without_undo(ui.Options { uses_mouse: false }, (edit provider) => {
      with ui.View = edit provider { viewing.show() }
    })
  }) catch e {
    return io.report(1, "canal: can't use the terminal, so try `canal show 12:00`: {e}")
  }

  if received is some(signal) { Signals.exit_with_signal(signal) }
  match ending {
    :quit => 0
    :interrupted => 130  // as a shell reports Ctrl-C
  }
}

fn print_picture(options: Options, moment: TimeOfDay) {
  var day = options.day()
  day.run_until(clock.tick_at(moment))
  Console.print(picture.still(day, terminal.palette(:output)))
}

fn print_report(options: Options) {
  patience = Int(options.patience) * clock.minute
  (routine, thrifty) = agenda.both_days(options.locks, patience, options.timetable(), cores.count())
  Console.print(report.comparison(routine, thrifty))
}

fn main() -> u8 {
  options = cli.read<Options>("canal") catch e { return cli.report(e) }
  match options.command {
    :watch => return animate(options)
    :show(moment) => print_picture(options, moment)
    :report => print_report(options)
  }

  0
}
