// What was asked for, from which either keeper's day can be started.
import ./day { Day }
import ./layout { Layout }
import ./timetable { Timetable }

// The two ways of keeping the locks.
pub type Method = routine | looking_ahead

// `patience` is the longest hold of the keeper who looks ahead, in ticks.
pub data Plan { layout: Layout, patience: Size, timetable: Timetable }

// The day as it is at midnight, before any boat has come.
pub fn Plan.day(self, method: Method) -> Day {
  patience = match method {
    :routine => 0
    :looking_ahead => @patience
  }

  Day.new(@layout, patience, @timetable)
}

// Whose day `watch` and `show` play. They're asked for routine's by `--patience 0`.
pub fn Plan.shown_method(self) -> Method {
  if @patience == 0 { :routine } else { :looking_ahead }
}
