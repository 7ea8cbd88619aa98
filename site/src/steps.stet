// What one tab can undo and redo on one page.
import extra/undo { History }
import ./draft { Draft }
import ./sheet { Move }

// `own` has the changes that this tab made. Once those are undone, Undo goes on to the moves that
// the tab found on the page, and they wait for Redo in `taken_back`.
pub type Steps { own: History<Draft>, taken_back: List<Move> = [] }
  claim @own.max_steps > 0

pub fn Steps.new() -> Steps { Steps { own: History<Draft>.new() } }

pub fn Steps.can_undo(self, draft: Draft) -> Bool {
  claim if not draft.moves.is_empty() { result }

  @own.can_undo() or not draft.moves.is_empty()
}

pub fn Steps.can_redo(self) -> Bool { @own.can_redo() or not @taken_back.is_empty() }

// Puts `next` in the draft's place, as one step. If they're the same, there's no step.
pub fn Steps.change(edit self, edit draft: Draft, take next: Draft) {
  claim draft == next

  // Whatever the tab did before, one Undo brings back the page as it was.
  claim if next != old draft { @undone(draft) == old draft }

  if next == draft { return }
  @own.record(replace(edit draft, next))
  @taken_back.clear()
}

// The draft that one Undo would leave.
spec fn Steps.undone(self, draft: Draft) -> Draft {
  var steps = self, page = draft
  _ = steps.undo(edit page)
  page
}

// Returns false if there's nothing to undo.
pub fn Steps.undo(edit self, edit draft: Draft) -> Bool {
  claim result == (old self).can_undo(old draft)

  // With no step of its own left, a tab takes back the last move, and no more.
  claim if result and not old @own.can_undo() {
    draft.leads_to(old draft) and draft.moves.size == old draft.moves.size - 1
  }

  if @own.undo(edit draft) { return true }
  @taken_back.push(draft.moves.pop() else return false)
  true
}

// Returns false if there's nothing to redo.
pub fn Steps.redo(edit self, edit draft: Draft) -> Bool {
  claim result == (old self).can_redo()

  draft.moves.push(@taken_back.pop() else return @own.redo(edit draft))
  true
}
