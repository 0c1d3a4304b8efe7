// The class's voyage, and each change that the views can make to it.
import time { Date }
import ./calendar
import ./crew { Target }
import ./logbook { MemberId }
import ./pace { Headcount, SessionsAWeek }
import ./sample
import ./saving
import ./voyage { Voyage }

// While a visitor tries the sample class, it stands in for the saved one, and is never saved
// itself.
var trial: Voyage? = none

pub live voyage = @trial else saving.voyage
pub live is_sample = @trial is not none

// The leg whose landfall is being celebrated.
pub var landfall: Size? = none

fn change<R: Owned, E>(make_change: pure fn(edit Voyage) -> R fails E) -> R fails E {
  if edit @trial is some(voyage) { return make_change(edit voyage) }
  saving.change(make_change)
}

// This is the only way to lose a voyage, and app.stet claims that it's always asked about first.
pub fn replace_voyage(voyage: Voyage) {
  proved require voyage.crew.is_sound()
  proved require every island in voyage.islands { island.pace <= 1_000_000 }
  proved require voyage.logbook.are_moments_short()

  saving.overwrite(voyage)
  @landfall = none
}

pub fn open_sample() { @trial = sample.voyage_until(calendar.today) }

pub fn close_sample() { @trial = none }

pub fn add_member(name: Str, target: Str, wants_no_fuss: Bool) {
  change(it => it.add_member(name, target, wants_no_fuss: wants_no_fuss))
}

pub fn revise_member(id: MemberId, name: Str, target: Str, wants_no_fuss: Bool) {
  change(it => it.revise_member(id, name, target, wants_no_fuss))
}

pub fn set_listed(id: MemberId, is_listed: Bool) { change(it => it.set_listed(id, is_listed)) }

pub fn set_sail(sessions_a_week: SessionsAWeek, usually_come: Headcount?) {
  day = calendar.today
  change(it => it.set_sail(sessions_a_week, day, usually_come))
}

pub fn land_if_due_and_check_in(day: Date, member: MemberId, is_met: Bool, chosen: Target?) {
  entered_on = calendar.today
  if change(it => it.land_if_due_and_check_in(day, member, is_met, entered_on, chosen: chosen)) {
    @landfall = @voyage.leg() - 1
  }
}

pub fn take_back(day: Date, member: MemberId) { change(it => it.take_back(day, member)) }

pub fn set_moment(day: Date, member: MemberId, typed: Str) {
  change(it => it.set_moment(day, member, typed))
}

pub fn go_ashore() {
  day = calendar.today
  if change(it => it.go_ashore(day)) { @landfall = @voyage.leg() - 1 }
}

pub fn end_celebration() { @landfall = none }
