// What Undo and Redo can bring back.

pub const most_changes = 50

// A change that was taken back. `left` is how things stood just before its Undo. Time runs on
// between an Undo and a Redo, so `before` is kept for the next Undo, in place of what Redo leaves.
pub data Undone<T> { before: T, left: T }

// `done` has how things stood just before each change. Both lists end with their latest.
pub type History<T> { pub readonly done: List<T> = [], pub readonly undone: List<Undone<T>> = [] }
  claim @done.size + @undone.size <= 50

pub fn History.new<T>() -> History<T> { History {} }

pub fn History.can_undo(self) -> Bool { not @done.is_empty() }
pub fn History.can_redo(self) -> Bool { not @undone.is_empty() }

pub fn History.record<T: Copy>(edit self, take before: T) {
  spec forgotten = if old @done.size == 50 { 1 } else { 0 }
  claim identical(@done, (old @done)[forgotten..] + [before]) and @undone.is_empty()

  @undone.clear()
  if @done.size == most_changes { _ = @done.remove(0) }
  @done.push(before)
}

pub fn History.undo<T: Copy>(edit self, take now: T) -> T? {
  claim identical(result, (old @done).last())
  claim if result is some(before) {
    identical(@done + [before], old @done)
      and identical(@undone, old @undone + [Undone { before, left: now }])
  } else {
    identical(self, old self)
  }

  before = try @done.pop()
  @undone.push(Undone { before, left: now })
  before
}

pub fn History.redo<T: Copy>(edit self) -> T? {
  claim if (old @undone).last() is some(latest) {
    identical(result, some(latest.left))
      and identical(@done, old @done + [latest.before])
      and identical(@undone + [latest], old @undone)
  } else {
    result is none and identical(self, old self)
  }

  latest = try @undone.pop()
  @done.push(latest.before)
  latest.left
}

test "Redo brings back what Undo left, and the next Undo what the first one did" {
  var history = History<Text>()
  history.record("built")
  history.record("tuned")
  expect history.undo("swept") == "tuned" and history.undo("tuned, later") == "built"
  expect history.undo("built, later") is none
  expect history.redo() == "tuned, later" and history.redo() == "swept" and history.redo() is none
  expect history.undo("swept, later") == "tuned" and history.undo("tuned, again") == "built"
  history.record("built, again")
  expect history.can_undo() and not history.can_redo()
}

test "the 51st change forgets the first" {
  var history = History<Int>()
  for k in 1..=51 { history.record(k) }
  for k in reverse 2..=51 { expect history.undo(0) == k }
  expect not history.can_undo()
}
