// The buyer's workspace, which is kept in the browser, and what's worked out from it.
import storage
import extra/undo { History }
import ./rules/assuming { Rulebook }
import ./stock/analysis { analyze }
import ./stock/sample
import ./stock/workspace { Change, Workspace }

// Each step holds a whole stock list, so only a few are kept.
const undo_steps = 20

var history = History<Workspace>.new(max_steps: undo_steps)

// After another tab has saved, an undo here would erase its work.
live saved = storage.slot(
  "workspace",
  Workspace { lines: sample.lines, is_sample: true },
  shows_notice: false,
  on.outside_change: @history.clear(),
)

pub live terms = @saved.value.terms
pub live rules = @saved.value.rules
pub live is_sample = @saved.value.is_sample
pub live book = workspace.dictionary_with(@terms)
pub live rulebook = Rulebook(@rules)
pub live stock = analyze(@saved.value.lines, @book, @rulebook)
pub live is_unsaved = @saved.has_failed
pub live is_unreadable = @saved.is_unreadable
pub live can_undo = @history.can_undo()

// Returns false if the change was refused.
pub fn apply(change: Change) -> ignorable Bool {
  (before, is_done) = @saved.change(it => {
    earlier = copy it
    (earlier, it.apply(change))
  })

  if before != @saved.value { @history.record(before) }
  is_done
}

pub fn undo_last() {
  @saved.read_again()
  var restored = copy @saved.value

  // `set` would overwrite another tab's work, which this one stops hearing of after a failed save.
  if @history.undo(edit restored) { @saved.change(it => it = copy restored) }
}
