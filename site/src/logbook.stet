// Who came to each session, and how far that moved the boat.
import json { Json }
import time { Date }

part proofs/logbook

pub const miles_for_coming = 2
pub const miles_for_meeting_target = 3
pub const max_moment_length = 80

// A member's place in the crew list, which never changes.
pub type MemberId = Size

// One member's answer after one session, with the target that they had that day. `moment` is
// their proud moment, if they wrote one.
pub data CheckIn is Json { target: Text, is_met: Bool, moment: Text? = none }

pub fn CheckIn.miles(self) -> Int {
  claim result == if @is_met { 3 } else { 2 }

  if @is_met { miles_for_meeting_target } else { miles_for_coming }
}

// No target is worth more than another, and nobody who comes leaves the boat where it was.
pub proof fn targets_are_equal(modest: CheckIn, ambitious: CheckIn) {
  claim if modest.is_met == ambitious.is_met { modest.miles() == ambitious.miles() }
  claim modest.miles() > 0
}

// A session is given its leg at its first check-in, and keeps it, so everyone who was there shares
// one postcard. For a late one, that's a leg that has ended. Legs are numbered from 0.
pub data Session is Json { leg: Size, check_ins: Map<MemberId, CheckIn> = Map() }

// The claims use `total`, since a spec function's sum can't overflow.
spec fn Session.total(self) -> Int { @check_ins.values().sum(it => it.miles()) }

pub fn Session.miles(self) -> Int {
  claim result == @total()

  @check_ins.values().sum(it => it.miles())
}

fn Session.miles_of(self, member: MemberId) -> Int { @check_ins.get(member)?.miles() else 0 }

fn Session.put(edit self, member: MemberId, check_in: CheckIn) {
  claim @total() == old @total() - old @miles_of(member) + check_in.miles()

  @check_ins[member] = check_in
}

// There's at most one session a day, and a member is in it at most once.
pub type Logbook { pub readonly sessions: Map<Date, Session> = Map() }
  claim every _, session in @sessions { not session.check_ins.is_empty() }
  claim every method { keeps_legs(old self, self) }

pub Logbook is Json

pub fn Logbook.new() -> Logbook { Logbook {} }

pub spec fn Logbook.total(self) -> Int { @sessions.values().sum(it => it.total()) }

pub spec fn Logbook.total_on(self, day: Date) -> Int { @sessions.get(day)?.total() else 0 }

// The miles of the sessions on this leg and on later ones.
pub spec fn Logbook.total_from(self, leg: Int) -> Int {
  @sessions.values().sum(it => if it.leg >= leg { it.total() } else { 0 })
}

pub fn Logbook.miles(self) -> Int {
  claim result == @total()

  @sessions.values().sum(it => it.miles())
}

pub fn Logbook.check_in_of(self, day: Date, member: MemberId) -> CheckIn? {
  (try @sessions.get(day)).check_ins.get(member)
}

// A backup with such a moment is refused. The limit isn't on the type, which would make the file
// unreadable and leave no reason to give.
pub fn Logbook.has_long_moment(self) -> Bool {
  claim result == not @are_moments_short()

  @sessions.any((_, session) => session.check_ins.any((_, it) => {
    it.moment is some(words) and words.char_count() > max_moment_length
  }))
}

pub spec fn Logbook.are_moments_short(self) -> Bool {
  every _, session in @sessions {
    every _, check_in in session.check_ins {
      if check_in.moment is some(words) { words.char_count() <= 80 }
    }
  }
}

pub fn Logbook.miles_of(self, day: Date, member: MemberId) -> Int {
  @check_in_of(day, member)?.miles() else 0
}

// Nobody's tap changes anyone else's check-in, or their own on another day.
pub spec fn keeps_the_rest(was: Logbook, now: Logbook, day: Date, member: MemberId) -> Bool {
  every other_day: Date {
    every other: MemberId {
      (other_day == day and other == member)
        or now.check_in_of(other_day, other) == was.check_in_of(other_day, other)
    }
  }
}

// A session stays on its leg for as long as anyone is in it, so it never changes postcards.
pub spec fn keeps_legs(was: Logbook, now: Logbook) -> Bool {
  every day, session in was.sessions {
    if now.sessions.get(day) is some(kept) { kept.leg == session.leg }
  }
}

pub proof fn session_moves_boat(logbook: Logbook, day: Date) {
  claim if logbook.sessions.has(day) { logbook.total_on(day) > 0 }
}

// The same sessions on the same legs, with the same answers from the same people. Only the targets
// and the proud moments may differ.
pub spec fn have_same_answers(one: Logbook, other: Logbook) -> Bool {
  every day: Date {
    one.sessions.get(day)?.leg == other.sessions.get(day)?.leg and every member: MemberId {
      one.check_in_of(day, member)?.is_met == other.check_in_of(day, member)?.is_met
    }
  }
}

// Whatever the targets and the moments say, the boat is in the same place, and each leg has the
// same miles.
pub proof fn miles_ignore_targets(one: Logbook, other: Logbook, leg: Int) {
  require have_same_answers(one, other)
  claim one.total() == other.total() and one.total_from(leg) == other.total_from(leg)

  prove every day, session in one.sessions {
    other.sessions.has(day) and session.total() == other.sessions[day].total()
  } by {
    same_sum(session.check_ins, other.sessions[day].check_ins, it => it.miles())
  }

  same_sum(one.sessions, other.sessions, it => it.total())
  same_sum(one.sessions, other.sessions, it => if it.leg >= leg { it.total() } else { 0 })
}

// A second answer on the same day replaces the first. `leg` is only used if the session is new.
pub fn Logbook.record(edit self, day: Date, member: MemberId, check_in: CheckIn, leg: Size) {
  claim @check_in_of(day, member) == check_in
  claim if not old @sessions.has(day) { @sessions.get(day)?.leg == leg }
  claim keeps_the_rest(old self, self, day, member)
  claim @total() == old @total() - old @miles_of(day, member) + check_in.miles()

  @sessions.get_or_insert(day, Session { leg }).put(member, check_in)
}

// A session that nobody is left in didn't happen.
pub fn Logbook.erase(edit self, day: Date, member: MemberId) {
  claim @check_in_of(day, member) is none
  claim keeps_the_rest(old self, self, day, member)
  claim @total() == old @total() - old @miles_of(day, member)

  if edit @sessions.get(day) is some(session) {
    session.check_ins.swap_remove(member)
    if session.check_ins.is_empty() { @sessions.swap_remove(day) }
  }
}

// The days on which the class met, earliest first.
pub fn Logbook.days(self) -> List<Date> {
  claim every day: Date { result.has(day) == @sessions.has(day) }
  claim every later in 0..result.size {
    every earlier in 0..later { result[earlier] < result[later] }
  }

  @sessions.keys().sorted()
}
