// Reads the file in which a keeper describes a canal: its locks from the top, and the ponds
// between.
import unicode
import ./figures { Length, Lift, longest_pond, millimetre, most_locks }
import ./layout { Layout, is_long_enough }

const longest_name = 20

const blank = ascii_set(" \t")
const byte_order_mark = "\u{feff}"

pub table Problem | message: LogLine {
  unknown_line    | "expected `lock LIFT NAME` or `pond LENGTH`"
  bad_lift        | "a lock's lift has to be a whole number of millimetres from 40 to 100"
  bad_name_length | "a lock needs a name of 1 to 20 characters"
  not_utf8        | "a lock's name has to be UTF-8, so save the file with that encoding"
  unprintable     | "a lock's name can't have a control character in it"
  too_many_locks  | "a canal can't have more than 255 locks"
  missing_pond    | "there has to be a pond between two locks"
  bad_length      | "a pond's length has to be one whole number, which is at most 24"
  short_for_above | "this pond is too short: 20 times its length is less than the lift above it"
  short_for_below | "this pond is too short: 20 times its length is less than the lift below it"
  first_pond      | "a pond can't come first, as the end ponds aren't listed"
  second_pond     | "there can only be one pond between two locks"
  last_pond       | "a pond can't come last, as the end ponds aren't listed"
}

pub type Refusal = no_locks | faulty(line: Int, Problem)

pub Refusal is Shown {
  fn text(self) -> LogLine {
    match self {
      :no_locks => "the file has no locks"
      :faulty(line, problem) => "line {line}: {problem.message}"
    }
  }
}

// A pond that has been read, and has yet to be given the lock below it.
data Pond { line: Int, length: Length }

pub fn parse(file: [u8]) -> Layout {
  claim if succeeds { result.lifts.size <= most_locks }

  var layout: Layout? = none, pond: Pond? = none, line = 0
  for text in (file.strip_prefix(byte_order_mark) else file).split('\n') {
    line += 1
    (keyword, fields) = first_field(text.trim())
    if keyword.is_empty() or keyword.starts_with("#") { continue }
    match keyword {
      "lock" => add_lock(edit layout, pond.take(), line, fields)
      "pond" => {
        above = layout else fail Refusal.faulty(line, :first_pond)
        if pond is not none { fail Refusal.faulty(line, :second_pond) }
        pond = read_pond(line, fields, above.lifts[above.lifts.size - 1])
      }
      else => fail Refusal.faulty(line, :unknown_line)
    }
  }

  if pond is some(last) { fail Refusal.faulty(last.line, :last_pond) }
  layout else fail Refusal.no_locks
}

// Returns the field, and what follows the spaces after it.
fn first_field(text: [u8]) -> ([u8], [u8]) {
  end = text.find_in(blank) else text.size
  (text[..end], text[text.skip(end, blank)..])
}

fn add_lock(edit layout: Layout?, pond: Pond?, line: Int, fields: [u8]) {
  (digits, name) = first_field(fields)
  lift = read_lift(digits) else fail Refusal.faulty(line, :bad_lift)
  if edit layout is some(canal) {
    above = pond else fail Refusal.faulty(line, :missing_pond)

    // The pond is on an earlier line, so this comes before the lock's other faults.
    if not is_long_enough(above.length, lift) { fail Refusal.faulty(above.line, :short_for_below) }
    if canal.lifts.size >= most_locks { fail Refusal.faulty(line, :too_many_locks) }
    canal.extend(above.length, lift, read_name(line, name))
  } else {
    layout = Layout.new(lift, read_name(line, name))
  }
}

fn read_lift(digits: [u8]) -> Lift? {
  millimetres = try u8.of(try digits.parse_digits(10))
  Lift.of(Int(millimetres) * millimetre)
}

fn read_name(line: Int, bytes: [u8]) -> Text {
  name = bytes.utf8() else fail Refusal.faulty(line, :not_utf8)
  if name.chars.any(c => c.is_unsafe_to_print()) { fail Refusal.faulty(line, :unprintable) }
  if not (1 <= unicode.grapheme_count(name) <= longest_name) {
    fail Refusal.faulty(line, :bad_name_length)
  }

  name
}

fn read_pond(line: Int, digits: [u8], lift_above: Lift) -> Pond {
  number = digits.parse_digits(10) else fail Refusal.faulty(line, :bad_length)
  if number > longest_pond { fail Refusal.faulty(line, :bad_length) }
  if Length.of(number) is some(length) and is_long_enough(length, lift_above) {
    return Pond { line, length }
  }

  fail Refusal.faulty(line, :short_for_above)
}
