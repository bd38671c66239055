// Sets of locks, and small counts for each lock, stored as bits. A set is one vector, so a rule
// that's written with these is applied to every lock of the canal in a few instructions.
import ../figures { LockCount, most_locks }

pub const word_bits = 32
pub const word_count = 8

// There's a bit for each pond too, and a canal has one more pond than it has locks.
claim word_bits * word_count == most_locks + 1

pub type Position = Int where 0 <= it <= most_locks

// Lock n is bit n % 32 of word n / 32.
pub data LockSet { words: [u32; word_count] = [0; word_count] }

// This is `has` for proofs, which can ask about any number.
pub spec fn LockSet.contains(self, lock: Int) -> Bool {
  opaque

  claim if result { 0 <= lock <= most_locks }

  0 <= lock <= most_locks and has_bit32(@words[lock / word_bits], lock % word_bits)
}

pub inline fn LockSet.empty() -> LockSet {
  claim every n: Int { not result.contains(n) }

  LockSet {}
}

pub fn LockSet.first_locks(count: LockCount) -> LockSet {
  claim every n: Int { result.contains(n) == (0 <= n < count) }

  var set = LockSet.empty()
  for lock in 0..count { set = set.plus(LockSet.only(lock)) }

  set
}

pub inline fn LockSet.only(lock: Position) -> LockSet {
  claim every n: Int { result.contains(n) == (n == lock) }

  (word, bit) = (u32(lock / word_bits), u32(1) << (lock % word_bits))
  LockSet.by_word(k => if u32(k) == word { bit } else { 0 })
}

pub type WordIndex = Int where 0 <= it < word_count

pub inline fn LockSet.by_word(word_at: fn(WordIndex) -> u32) -> LockSet {
  claim every k in 0..word_count { result.words[k] == word_at(k) }

  var words = [u32(0); word_count]
  for k in 0..word_count { words[k] = word_at(k) }
  LockSet { words }
}

pub inline fn LockSet.plus(self, other: LockSet) -> LockSet {
  claim every n: Int { result.contains(n) == (@contains(n) or other.contains(n)) }

  LockSet.by_word(k => @words[k] | other.words[k])
}

pub inline fn LockSet.minus(self, other: LockSet) -> LockSet {
  claim every n: Int {
    result.contains(n) == (@contains(n) and not other.contains(n))
  }

  LockSet.by_word(k => @words[k] & ~other.words[k])
}

pub inline fn LockSet.among(self, other: LockSet) -> LockSet {
  claim every n: Int { result.contains(n) == (@contains(n) and other.contains(n)) }

  LockSet.by_word(k => @words[k] & other.words[k])
}

// All that aren't in the set, including any that are past the end of the canal.
pub inline fn LockSet.others(self) -> LockSet {
  claim every n: Int {
    result.contains(n) == (0 <= n <= most_locks and not @contains(n))
  }

  LockSet.by_word(k => ~@words[k])
}

// The locks that are in just one of the two sets.
pub inline fn LockSet.toggled(self, other: LockSet) -> LockSet {
  claim every n: Int { result.contains(n) == (@contains(n) != other.contains(n)) }

  LockSet.by_word(k => @words[k] ^ other.words[k])
}

// Takes the locks that are in this set from `inside`, and the others from `outside`.
pub inline fn LockSet.choose(self, inside: LockSet, outside: LockSet) -> LockSet {
  claim every n: Int {
    result.contains(n) == if @contains(n) { inside.contains(n) } else { outside.contains(n) }
  }

  LockSet.by_word(k => outside.words[k] ^ (@words[k] & (inside.words[k] ^ outside.words[k])))
}

// Has n + 1 for each n in this set.
pub inline fn LockSet.moved_down(self) -> LockSet {
  claim every n: Int { result.contains(n) == (n <= most_locks and @contains(n - 1)) }

  before = LockSet.by_word(k => if k == 0 { 0 } else { @words[k - 1] })
  LockSet.by_word(k => (@words[k] <<% 1) | (before.words[k] >> (word_bits - 1)))
}

// Has n - 1 for each n in this set.
pub inline fn LockSet.moved_up(self) -> LockSet {
  claim every n: Int { result.contains(n) == (n >= 0 and @contains(n + 1)) }

  after = LockSet.by_word(k => if k == word_count - 1 { 0 } else { @words[k + 1] })
  LockSet.by_word(k => (@words[k] >> 1) | (after.words[k] <<% (word_bits - 1)))
}

pub inline fn LockSet.has(self, lock: Position) -> Bool {
  claim result == @contains(lock)

  (@words[lock / word_bits] >> (lock % word_bits)) & 1 != 0
}

// Bit k says whether word k has any locks.
pub inline fn LockSet.words_in_use(self) -> u32 {
  claim every k in 0..32 { has_bit32(result, k) == (k < word_count and @words[k] != 0) }

  var used: u32 = 0
  for k in 0..word_count {
    used |= if @words[k] != 0 { u32(1) << k } else { 0 }
  }

  used
}

pub inline fn LockSet.is_empty(self) -> Bool {
  claim if result {
    every n: Int { not @contains(n) }
  }

  @words_in_use() == 0
}

pub inline fn LockSet.count(self) -> Int { @words.sum(word => word.count_ones()) }

// The set without its locks before this one.
pub inline fn LockSet.from(self, lock: Position) -> LockSet {
  claim every n: Int { result.contains(n) == (n >= lock and @contains(n)) }

  (word, bits) = (u32(lock / word_bits), u32.max_value() <<% (lock % word_bits))
  @among(LockSet.by_word(k => {
    if u32(k) == word { bits } else if u32(k) > word { u32.max_value() } else { 0 }
  }))
}

pub inline fn LockSet.first(self) -> Position? {
  claim every n: Int {
    if @contains(n) { result is some(first) and first <= n }
  }

  used = @words_in_use()
  if used == 0 { return none }
  word = used.trailing_zeros()
  word * word_bits + @words[word].trailing_zeros()
}

pub inline fn LockSet.last(self) -> Position? {
  claim every n: Int {
    if @contains(n) { result is some(last) and last >= n }
  }

  used = @words_in_use()
  if used == 0 { return none }
  word = used.bit_width() - 1
  word * word_bits + @words[word].bit_width() - 1
}

// Goes down the canal.
pub inline fn LockSet.for_each(self, visit: fn(Position)) {
  for_each_bit(@words_in_use(), word => {
    for_each_bit(@words[word], bit => visit(word * word_bits + bit))
  })
}

pub inline fn for_each_bit(bits: u32, visit: fn(Size)) {
  var left = bits
  while left != 0 {
    visit(left.trailing_zeros())
    left &= left - 1
  }
}

// A count of n binary digits for each lock. `digits[d]` has the locks whose digit d is 1.
pub data Counts<n> { digits: [LockSet; n] }

// This is `at` for proofs.
pub spec fn Counts.value<n>(self, lock: Int) -> Int {
  opaque

  claim 0 <= result < 1 << n

  low_digits(@digits, n, lock)
}

spec fn low_digits(digits: [LockSet], count: Int, lock: Int) -> Int {
  require 0 <= count <= digits.size
  claim 0 <= result < 1 << count
  claim (result > 0) == any d in 0..count { digits[d].contains(lock) }

  if count == 0 { return 0 }
  low_digits(digits, count - 1, lock)
    + if digits[count - 1].contains(lock) { 1 << (count - 1) } else { 0 }
}

pub fn Counts.new<n>() -> Counts<n> {
  claim every lock: Int { result.value(lock) == 0 }

  Counts { digits: [LockSet.empty(); n] }
}

// Adds 1 at each lock in `up`, and takes 1 off at each in `down`. Returns the locks whose counts
// have run off either end, and so gone round to the other.
pub inline fn Counts.step<n>(edit self, up: LockSet, down: LockSet) -> LockSet {
  claim every lock: Int {
    sum = (old self).value(lock) + Int(up.contains(lock)) - Int(down.contains(lock))
    if result.contains(lock) {
      (sum == -1 and @value(lock) == (1 << n) - 1) or (sum == 1 << n and @value(lock) == 0)
    } else {
      @value(lock) == sum
    }
  }

  var carry = up.toggled(down)
  for d in 0..n {
    // The digits that are done, with what's carried out of them, have changed by just the step.
    invariant every lock: Int {
      change = Int(up.contains(lock)) - Int(down.contains(lock))
      carried = if not carry.contains(lock) { 0 } else if change > 0 { 1 << d } else { -(1 << d) }
      (change != 0 or not carry.contains(lock))
        and low_digits(@digits, d, lock) + carried == low_digits(old @digits, d, lock) + change
    }

    spec before = @digits
    digit = copy @digits[d]
    @digits[d] = digit.toggled(carry)
    carry = carry.among(digit.toggled(down))
    prove every lock: Int { low_digits(@digits, d, lock) == low_digits(before, d, lock) }
  }

  carry
}

pub inline fn Counts.above_zero<n>(self) -> LockSet {
  claim every lock: Int { result.contains(lock) == (@value(lock) > 0) }

  var locks = LockSet.empty()
  for d in 0..n { locks = locks.plus(@digits[d]) }

  locks
}

pub inline fn Counts.at<n>(self, lock: Position) -> Int {
  claim result == @value(lock)

  var count = 0
  for d in 0..n {
    invariant count == low_digits(@digits, d, lock)

    count |= Int(@digits[d].has(lock)) << d
  }

  count
}
