// Keeps the voyage in this browser, and notices when another tab saves ahead of unsaved changes.
import storage
import ./voyage { Voyage }

pub const saved_key = "class-voyage"

// The area `:unsent` outlasts a tablet that's switched off straight after the last tap. If a save
// fails, the slot's own notice says so above any dialog, however far the page has scrolled.
live slot = storage.slot(saved_key, Voyage(), area: :unsent)

// This includes any changes that couldn't be saved.
pub live voyage = @slot.value
pub live has_failed = @slot.has_failed
pub live is_unreadable = @slot.is_unreadable and not @is_overtaken

// The slot only saves unsaved changes over the text that they were made to, and reads nothing new
// until then. So once another tab has saved, this one is overtaken, and can't save them.
var text_at_failure: Text? = none
pub var is_overtaken = false

// This goes up whenever what the browser holds may have changed.
pub var revision = 0

live _other_tabs = storage.watch(saved_key, on.outside_change: notice_change())

task follow_slot {
  restart on @slot.value, @slot.is_unreadable, @has_failed

  notice_change()
}

fn notice_change() {
  @is_overtaken = @has_failed and Storage.get(:unsent, saved_key) != @text_at_failure
  @revision += 1
}

fn note_any_failure() {
  if not @has_failed { return }
  @text_at_failure = Storage.get(:unsent, saved_key)
  notice_change()
}

pub fn change<R: Owned, E>(make_change: pure fn(edit Voyage) -> R fails E) -> R fails E {
  was_saved = not @has_failed
  outcome = @slot.change(make_change)

  // A change that joins unsaved ones still rests on the text that the first of them was made to.
  // Noting the text again would take another tab's save for that one, and hide the overtaking.
  if was_saved { note_any_failure() }
  outcome
}

pub fn overwrite(voyage: Voyage) {
  @slot.set(voyage)

  // This owes nothing to earlier unsaved changes, so it rests on whatever text is there now.
  note_any_failure()
}

// A tab that was asleep may not have heard of another's save.
pub fn catch_up() {
  @slot.read_again()
  notice_change()
}

// The voyage that's on the page but not in the browser, unless another tab has overtaken it.
pub fn waiting_voyage() -> Voyage? {
  if (@has_failed or @is_unreadable) and not @is_overtaken { @slot.found } else { none }
}
