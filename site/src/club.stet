// The class's voyage, which is saved in this browser. The views change it only through this file.
import storage
import time { Date }
import ./calendar
import ./crew { Target }
import ./logbook { MemberId }
import ./pace { Headcount, SessionsAWeek }
import ./sample
import ./voyage { Voyage }

const saved_key = "class-voyage"
const put_aside_key = "{saved_key}.unread"

// The area `:unsent` outlasts a tablet that's switched off straight after the last tap. If a save
// fails, the slot's own notice says so above any dialog, however far the page has scrolled.
live saved = storage.slot(saved_key, Voyage(), area: :unsent)

// While a visitor tries the sample class, it stands in for the saved one, and is never saved
// itself.
var trial: Voyage? = none

pub live voyage = @trial else @saved.value
pub live is_sample = @trial is not none
pub live has_save_failed = @saved.has_failed
pub live is_unreadable = @saved.is_unreadable and not @is_overtaken

// The slot only saves unsaved changes over the text that they were made to, and reads nothing new
// until then. So once another tab has saved, this one is overtaken, and can't save them.
var text_at_failure: Text? = none
pub var is_overtaken = false

// The saved texts that couldn't be read as a voyage, oldest first.
pub var unread_texts: List<Text> = []

live _other_tabs = storage.watch(saved_key, on.outside_change: look_at_storage())

task follow_storage {
  restart on @saved.value, @saved.is_unreadable, @has_save_failed

  look_at_storage()
}

fn look_at_storage() {
  @is_overtaken = @has_save_failed and Storage.get(:unsent, saved_key) != @text_at_failure
  @unread_texts = find_unread_texts()
}

fn note_any_failure() {
  if not @has_save_failed { return }
  @text_at_failure = Storage.get(:unsent, saved_key)
  look_at_storage()
}

// Such a text stays under the slot's key until a save works. The slot then keeps it under
// "class-voyage.unread", or if that's taken, "class-voyage.unread.2" and so on.
fn put_aside_keys() -> List<Text> {
  Storage.keys(:unsent).filter(key => key.starts_with(put_aside_key)).sorted_by(key => key.size)
}

fn unread_keys() -> List<Text> {
  if @is_unreadable { put_aside_keys() + [saved_key] } else { put_aside_keys() }
}

// A text is in two places if there was room to put it aside, but not for the save.
fn find_unread_texts() -> List<Text> {
  var texts = List<Text>()
  for key in unread_keys() {
    if Storage.get(:unsent, key) is some(text) and not texts.has(text) { texts.push(text) }
  }

  texts
}

// This is the only way to lose an unread text, and app.stet claims that it's always asked about
// first. It's found by its words, since another tab's save may have moved it during the question.
pub fn discard_unread(text: Str) {
  @saved.read_again()
  look_at_storage()

  // What's on the page may be waiting to be saved over that text, and mustn't go with it.
  is_waiting = (@has_save_failed or @is_unreadable) and not @is_overtaken
  unsaved: Voyage? = if is_waiting { @saved.found } else { none }
  for key in unread_keys() {
    if Storage.get(:unsent, key) == text { _ = Storage.set(:unsent, key, none) }
  }

  close_gaps()
  if unsaved is some(voyage) {
    @saved.set(voyage)
    note_any_failure()
  }

  look_at_storage()
}

// The slot takes the first free key, so a gap would have a newer text listed as an earlier one.
fn close_gaps() {
  for at, key in put_aside_keys() {
    text = Storage.get(:unsent, key) else continue
    place: Text = if at == 0 { put_aside_key } else { "{put_aside_key}.{at + 1}" }
    if Storage.set_if_unchanged(:unsent, place, none, text) { _ = Storage.set(:unsent, key, none) }
  }
}

// The leg whose landfall is being celebrated.
pub var landfall: Size? = none

fn change<R: Owned, E>(make_change: pure fn(edit Voyage) -> R fails E) -> R fails E {
  if edit @trial is some(voyage) { return make_change(edit voyage) }
  was_saved = not @has_save_failed
  outcome = @saved.change(make_change)
  if was_saved { note_any_failure() }
  outcome
}

// This is the only way to lose a voyage, and app.stet claims that it's always asked about first.
pub fn replace_voyage(voyage: Voyage) {
  proved require voyage.crew.is_sound()
  proved require every island in voyage.islands { island.pace <= 1_000_000 }
  proved require voyage.logbook.are_moments_short()

  @saved.set(voyage)
  note_any_failure()
  @landfall = none
}

pub fn open_sample() { @trial = sample.voyage_until(calendar.today) }

pub fn close_sample() { @trial = none }

pub fn add_member(name: Str, target: Str, wants_no_fuss: Bool) {
  change(it => it.add_member(name, target, wants_no_fuss: wants_no_fuss))
}

pub fn revise_member(id: MemberId, name: Str, target: Str, wants_no_fuss: Bool) {
  change(it => it.revise_member(id, name, target, wants_no_fuss))
}

pub fn set_listed(id: MemberId, is_listed: Bool) { change(it => it.set_listed(id, is_listed)) }

pub fn set_sail(sessions_a_week: SessionsAWeek, usually_come: Headcount?) {
  day = calendar.today
  change(it => it.set_sail(sessions_a_week, day, usually_come))
}

pub fn check_in(day: Date, member: MemberId, is_met: Bool, chosen: Target?) {
  entered_on = calendar.today
  if change(it => it.answer(day, member, is_met, entered_on, chosen: chosen)) {
    @landfall = @voyage.leg() - 1
  }
}

pub fn take_back(day: Date, member: MemberId) { change(it => it.take_back(day, member)) }

pub fn set_moment(day: Date, member: MemberId, typed: Str) {
  change(it => it.set_moment(day, member, typed))
}

pub fn go_ashore() {
  day = calendar.today
  if change(it => it.go_ashore(day)) { @landfall = @voyage.leg() - 1 }
}

pub fn end_celebration() { @landfall = none }
