// Where each change begins and ends. The bench from just before it is recorded for Undo, and the
// one from just after it is kept for the next visit.
import ./bench { Bench }
import ./history { History }
import ./session
import ./visit

pub var history = History<Bench>()

// A change that takes more than a moment, and is finished by the next if by nothing else. A press
// may find nothing to do, which isn't known until it's over, so the bench from before it waits
// here.
//
// This doesn't tell whether a pointer is down, as pointer.stet does. A key can make another change
// in the middle of a press, and the pointer then stays down with its own change finished.
type Unfinished = press(before: Bench) | arrow_keys
var unfinished: Unfinished? = none

// Makes a change that's over at once.
pub fn make(change: fn()) {
  begin()
  change()
  keep()
}

// Makes the first change of a run of arrow keys, or adds to the one that's under way.
pub fn make_by_arrow_key(change: fn()) {
  if @unfinished is not some(:arrow_keys) {
    begin()
    @unfinished = :arrow_keys
  }

  change()
  keep()
}

pub fn end_arrow_keys() {
  if @unfinished is some(:arrow_keys) { @unfinished = none }
}

pub fn begin_press() {
  finish()
  @unfinished = :press(session.bench())
}

pub fn end_press() {
  finish()
  if session.hand.has_acted { keep() }
}

pub fn undo() {
  if @history.undo(session.bench()) is some(before) { go_to(before) }
}

pub fn redo() {
  if @history.redo() is some(left) { go_to(left) }
}

fn go_to(wanted: Bench) {
  end_arrow_keys()
  session.bring_back(wanted)
  keep()
}

fn begin() {
  finish()
  @history.record(session.bench())
}

fn finish() {
  if @unfinished.take() is some(:press(before)) and session.hand.has_acted {
    @history.record(before)
  }
}

fn keep() { visit.keep(session.bench()) }
