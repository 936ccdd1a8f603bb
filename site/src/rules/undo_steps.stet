// What Undo and Redo go through, in play and in the kitchen.
import extra/undo { History }

// A step can hold a quarter of a megabyte.
const most_steps = 100

pub type UndoSteps<T> {
  pub readonly history: History<T>,
  // Whether the latest step was made by the arrow key that's being held.
  has_held_step: Bool = false,
}

pub fn UndoSteps.new<T>() -> UndoSteps<T> {
  UndoSteps { history: History<T>.new(max_steps: most_steps) }
}

pub fn UndoSteps.can_undo(self) -> Bool { @history.can_undo() }
pub fn UndoSteps.can_redo(self) -> Bool { @history.can_redo() }

// This is for a change that has just been made. While an arrow key is held, its nudges all count as
// one step.
pub fn UndoSteps.record(edit self, take before: T, is_nudge: Bool) {
  if not (is_nudge and @has_held_step) { @history.record(before) }
  @has_held_step = is_nudge
}

// The next nudge is another key's, so it won't be added to the latest step.
pub fn UndoSteps.end_held_step(edit self) { @has_held_step = false }

pub fn UndoSteps.undo(edit self, edit value: T) { @history.undo(edit value) }
pub fn UndoSteps.redo(edit self, edit value: T) { @history.redo(edit value) }
