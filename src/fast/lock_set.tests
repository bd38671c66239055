fn members(set: LockSet) -> List<Int> {
  var locks = List<Int>()
  set.for_each(lock => locks.push(lock))
  locks
}

fn locks_where(is_in: fn(Int) -> Bool) -> List<Int> {
  List.filled_by(256, lock => lock).filter(lock => is_in(lock))
}

fn set_of(locks: [u8]) -> LockSet {
  var set = LockSet {}
  for lock in locks { set = set.plus(LockSet.only(lock)) }
  set
}

test "a set has the locks that were put in it" (locks: List<u8>, start: u8) {
  set = set_of(locks)
  expected = locks_where(lock => locks.has(u8(lock)))
  expect members(set) == expected and locks_where(lock => set.has(lock)) == expected
  expect set.count() == expected.size and set.is_empty() == expected.is_empty()
  expect set.first() == expected.min() and set.last() == expected.max()
  expect members(set.from(start)) == expected.filter(lock => lock >= start)
}

test "sets are combined lock by lock" (a: LockSet, b: LockSet, c: LockSet) {
  expect members(a.plus(b)) == locks_where(n => a.has(n) or b.has(n))
  expect members(a.minus(b)) == locks_where(n => a.has(n) and not b.has(n))
  expect members(a.among(b)) == locks_where(n => a.has(n) and b.has(n))
  expect members(a.others()) == locks_where(n => not a.has(n))
  expect members(a.toggled(b)) == locks_where(n => a.has(n) != b.has(n))
  expect members(a.choose(b, c)) == locks_where(n => if a.has(n) { b.has(n) } else { c.has(n) })
}

test "a set moves from word to word, and off the ends" {
  set = set_of([0, 31, 64, 255])
  expect members(set.moved_down()) == [1, 32, 65] and members(set.moved_up()) == [30, 63, 254]
  expect members(LockSet.first_locks(33)) == locks_where(lock => lock < 33)
}

test "counts go up and down, and say when they go round" (steps: List<(LockSet, LockSet)>) {
  var counts = Counts<3>.new(), expected = [0; 256]
  for (up, down) in steps {
    gone_round = counts.step(up, down)
    for lock, edit count in expected {
      count += Int(up.has(lock)) - Int(down.has(lock))
      expect gone_round.has(lock) == (count is -1 | 8)
      count = count.floor_mod(8)
      expect counts.at(lock) == count and counts.above_zero().has(lock) == (count > 0)
    }
  }
}
