// The command line: it sets up a day, and hands it to the command that was asked for.
import cli
import cores
import io
import screen_io { ScreenIo }
import terminal
import time { TimeOfDay }
import extra/term_ui as ui
import ./canal { Heading }
import ./clock
import ./day { Day, Stranding }
import ./description { most_locks }
import ./fast/agenda
import ./layout { Layout }
import ./picture
import ./report
import ./timetable { Arrival, Timetable }
import ./watch { Viewing }
import ./water { ample_depth, draught, usual_depth }

const usual_lock_count = 4
const usual_boat_count = 40

// How long there is to put the terminal back after a signal.
const time_to_stop = 5s

type LockCount = Int where 1 <= it <= most_locks
type Millimetres = Int where draught / 100 <= it <= usual_depth / 100

// A model canal whose keeper tries to save water.
data Options {
  locks: LockCount?,        // how many locks are in the chain (4, unless --canal is given)
  canal: cli.File?,         // a file that describes each lock and pond
  depth: Millimetres = 40,  // how deep each pond is in the morning
  boats: u16?,              // how many boats come at random (40, or none with --down or --up)
  seed: u64 = 1,            // which random day it is
  down: List<TimeOfDay>,    // add a boat that reaches the top lock then
  up: List<TimeOfDay>,      // add a boat that reaches the bottom lock then
  patience: u8 = 30,        // the most minutes that a lock is held to save water
  command: Command,
} where locks is none or canal is none, "--canal can't be used together with --locks"

Options is cli.Cli {
  depth as "--depth MM", down as "--down HH:MM", up as "--up HH:MM", command as "COMMAND"
}

type Command =
  | watch                  // animate the day in the terminal
  | show(time: TimeOfDay)  // print the side view at a time of day
  | report                 // compare the day's waits and pumping, with and without looking ahead

fn Options.timetable(self) -> Timetable {
  given = arrivals_at(@down, :down) + arrivals_at(@up, :up)
  random_count = @boats else if given.is_empty() { usual_boat_count } else { 0 }
  Timetable.new(Timetable.at_random(random_count, @seed).arrivals + given)
}

fn arrivals_at(times: [TimeOfDay], heading: Heading) -> List<Arrival> {
  times.map(moment => Arrival { due: clock.tick_at(moment), heading })
}

fn Options.layout(self) -> Layout {
  layout = match @canal {
    some(file) => description.parse(io.read(file.path()))
    none => Layout.usual(@locks else usual_lock_count)
  }

  layout.at_depth(100 * @depth)
}

fn Options.patience_ticks(self) -> Size { Int(@patience) * clock.minute }

fn Options.day(self, take layout: Layout) -> Day {
  Day.new(layout, @patience_ticks(), @timetable())
}

fn Options.routine_day(self, take layout: Layout) -> Day { Day.new(layout, 0, @timetable()) }

// Why a day is refused, and whether the other of the two keepers would get every boat through.
data TooDry { stranding: Stranding, other_would_manage: Bool }

fn would_manage(take day: Day) -> Bool {
  day.finish() catch _ { return false }
  true
}

// A day that could run dry is played through first, so that it fails before any of it is shown.
fn Options.day_to_show(self, layout: Layout) -> Day {
  if layout.depth < ample_depth(layout) {
    io.print_error(
      "canal: checking that --depth {layout.depth / 100} is enough."
        + " On a long canal, that can take minutes."
    )

    var rehearsal = @day(layout)
    rehearsal.finish() catch stranding {
      fail TooDry { stranding, other_would_manage: would_manage(@routine_day(layout)) }
    }
  }

  @day(layout)
}

fn animate(take day: Day) -> u8 {
  var viewing = Viewing.new(day)
  (ending, received) = terminal.full_screen(time_to_stop, screen => with ScreenIo = screen.io() {
    ui.run_without_undo(ui.Options { uses_mouse: false }, (edit provider) => {
      with ui.View = edit provider { viewing.show() }
    })
  }) catch e {
    return io.report(1, "canal: can't use the terminal, so try `canal show 12:00`: {e}")
  }

  if received is some(signal) { Signals.exit_with_signal(signal) }
  match ending {
    :quit => 0
    :interrupted => 130  // as a shell reports Ctrl-C
  }
}

fn print_picture(take start: Day, moment: TimeOfDay) {
  var day = start
  day.run_until(clock.tick_at(moment))
  Console.print(picture.still(day, terminal.palette(:output)))
}

fn print_usual_report(options: Options, lock_count: LockCount) {
  (routine, thrifty) =
    agenda.both_days(lock_count, options.patience_ticks(), options.timetable(), cores.count())
  Console.print(report.comparison(routine, thrifty))
}

// The fast copy only has the usual locks, ponds and depth, so this plays the very day that `watch`
// does.
fn print_played_report(options: Options, layout: Layout) {
  var routine = options.routine_day(layout), thrifty = options.day(layout)
  routine.finish() catch stranding {
    fail TooDry { stranding, other_would_manage: would_manage(thrifty) }
  }

  thrifty.finish() catch stranding { fail TooDry { stranding, other_would_manage: true } }
  if options.canal is none {
    Console.print(report.comparison(routine.summary(), thrifty.summary()))
  } else {
    Console.print(report.comparison_by_lock(routine, thrifty))
  }
}

fn refuse_depth(layout: Layout, refusal: TooDry) -> u8 {
  stranding = refusal.stranding
  (method, advice) = if stranding.is_by_routine {
    ("By routine", "Looking ahead, every boat would get through: try watch.")
  } else {
    ("Looking ahead", "By routine, every boat would get through: try --patience 0.")
  }

  io.print_error(
    "canal: --depth {layout.depth / 100} is too shallow for this day, but"
      + " {ample_depth(layout) / 100} is always enough on this canal.\n"
      + "{method}, every lock would be short of water by {clock.time_text(stranding.at)},"
      + " and {stranding.boats.with_noun("boat", "boats")} would never get through."
  )
  if refusal.other_would_manage { io.print_error(advice) }
  2
}

fn run(options: Options, layout: Layout) -> u8 {
  // `watch` and `show` never play a whole day through without saying something first.
  claim before Day.finish(_) { options.command is :report or io.print_error called }

  match options.command {
    :watch => return animate(options.day_to_show(layout))
    :show(moment) => print_picture(options.day_to_show(layout), moment)
    :report if options.canal is none and layout.depth == usual_depth =>
      print_usual_report(options, layout.lifts.size)
    :report => print_played_report(options, layout)
  }

  0
}

fn main() -> u8 {
  options = cli.read<Options>("canal") catch e { return cli.report(e) }
  layout = options.layout() catch e { return io.report(2, "canal: {e}") }
  run(options, layout) catch refusal { refuse_depth(layout, refusal) }
}
