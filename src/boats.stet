// Draws the boats on a scene. Each is two columns wide, with a pennant that points its way.
import extra/tui { Color, Frame, Style }
import ./canal { Crossing, Heading, Lane, crossing, longest_crossing }
import ./day { Day }
import ./figures { passage_ticks, usual_crossing }
import ./scene { Pool, Scene, chamber_width, lock_width, sky }

const boat_width = 2

table pennant(heading: Heading) -> Str {
  :down => "|>"
  :up   => "<|"
}

table paint(heading: Heading) -> Color {
  :down => :numbered(210)
  :up   => :numbered(227)
}

pub fn draw(edit frame: Frame, view: Scene, day: Day) {
  for pond in view.first..=view.last_pond() {
    ticks = crossing(day.canal.waterway.layout.lengths[pond])
    var queues = List<Queue>()
    for heading in Heading.all {
      course = Course {
        pool: view.pond(day.canal.waterway, pond),
        column: view.pond_column(pond),
        width: view.pond_width(pond),
        heading,
      }

      traffic = traffic_in(day, pond, heading)
      course.draw_traffic(edit frame, traffic, ticks)
      queues.push(Queue { course, boats: traffic.moored })
    }

    for queue in queues_to_count(queues, frame.columns) { queue.draw_count(edit frame) }
  }

  for index in view.first..view.last_pond() {
    lock = day.canal.locks[index]
    course = Course {
      pool: view.chamber(day.canal.waterway, index),
      column: view.lock_column(index),
      width: lock_width,
      heading: lock.heading,
    }

    for place in 0..Int(lock.aboard) { course.draw_boat(edit frame, distance_in_lock(lock, place)) }
  }
}

// The boats in a pond that are going one way. `dues` has the ticks after the next at which each
// one that's cruising moors, leader first. Unlike a lane, it can have several that are due
// together.
data Traffic { moored: Int, dues: List<Int> }

// The model doesn't have the boats that are still making for their first lock, so they come from
// the timetable. Those that have finished are left out.
fn traffic_in(day: Day, pond: Size, heading: Heading) -> Traffic {
  locks = day.canal.locks
  match heading {
    :down if pond == locks.size => Traffic { moored: 0, dues: dues_in(day.canal.out_at_bottom) }
    :up if pond == 0 => Traffic { moored: 0, dues: dues_in(day.canal.out_at_top) }
    else => {
      lane = if heading is :down { locks[pond].above } else { locks[pond - 1].below }
      is_first = pond == 0 or pond == locks.size
      Traffic {
        moored: lane.moored,
        dues: if is_first { approaching(day, heading) } else { dues_in(lane) },
      }
    }
  }
}

fn dues_in(lane: Lane) -> List<Int> {
  List.filled_by(longest_crossing, wait => wait).filter(wait => lane.is_due(wait))
}

fn approaching(day: Day, heading: Heading) -> List<Int> {
  arrivals = day.timetable.between(day.now, day.now + usual_crossing)
  arrivals.filter(boat => boat.heading == heading).map(boat => boat.due - day.now)
}

// How far the stern of a boat is past the gate that it came in by. Place 0 is the leading boat.
fn distance_in_lock(lock: canal.Lock, place: Int) -> Int {
  berth = 1 + chamber_width - boat_width * (place + 1)
  if lock.passing == 0 { return berth }

  target = match lock.stage {
    :unloading if place == 0 => lock_width
    :unloading => berth + boat_width
    _ if place == Int(lock.aboard) - 1 => return between(berth, -boat_width, lock.passing)
    else => berth
  }

  between(target, berth, lock.passing)
}

// Where a boat is when it's still `ticks` short of its target.
fn between(target: Int, start: Int, ticks: Int) -> Int {
  target - (target - start) * ticks / Int(passage_ticks)
}

// A stretch of water, as it's crossed in one direction.
data Course { pool: Pool, column: Int, width: Int, heading: Heading }

// How many moored boats can be drawn. Each of a pond's two queues has half of it.
fn Course.queue_room(self) -> Int { @width / 2 / boat_width }

// Boats keep in file behind the one ahead.
fn Course.draw_traffic(self, edit frame: Frame, traffic: Traffic, ticks: Crossing) {
  far_end = @width - boat_width
  drawn = min(traffic.moored, @queue_room())
  for place in 0..drawn { @draw_boat(edit frame, far_end - place * boat_width) }

  var limit = far_end - drawn * boat_width
  for due in traffic.dues {
    distance = max(min(far_end * (ticks - 1 - due) / (ticks - 1), limit), 0)
    @draw_boat(edit frame, distance)
    limit = distance - boat_width
  }
}

fn Course.draw_boat(self, edit frame: Frame, distance: Int) {
  column = @column_of(distance, boat_width)
  row = @pool.surface_row()
  color = paint(@heading)
  frame.put(column, row - 1, pennant(@heading), Style { color, background: sky, bold: true })
  frame.put(column, row, "◥◤", Style { color, background: @pool.backdrop(row) })
}

// The left edge of something whose back is `distance` along the course.
fn Course.column_of(self, distance: Int, width: Int) -> Int {
  @column + if @heading is :down { distance } else { @width - width - distance }
}

// The boats that are moored at the end of a course.
data Queue { course: Course, boats: Int }

// Which of a pond's two queues, going down and then up, have their counts shown on a screen of this
// many columns. Only one that's too long to draw needs a count.
fn queues_to_count(queues: [Queue], columns: Int) -> List<Queue> {
  var long = queues.filter(queue => queue.boats > queue.course.queue_room())

  // Two counts that overlap would read as one number, so the smaller is left out. On a tie, that's
  // the count of the boats going up.
  if long is [down, up] and down.count_width() + up.count_width() > down.course.width {
    long = [if up.boats > down.boats { up } else { down }]
  }

  // Cut off by the edge of the screen, a count would read as a smaller number.
  long.filter(queue => queue.count_column() + queue.count_width() <= columns)
}

fn Queue.count_text(self) -> Text { "×{@boats}" }

fn Queue.count_width(self) -> Int { @count_text().char_count() }

// A count is over the head of its queue.
fn Queue.count_column(self) -> Int {
  @course.column_of(@course.width - @count_width(), @count_width())
}

fn Queue.draw_count(self, edit frame: Frame) {
  style = Style { color: paint(@course.heading), background: sky }
  frame.put(@count_column(), @course.pool.surface_row() - 2, @count_text(), style)
}
