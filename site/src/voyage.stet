// The voyage: the crew, their logbook, and the islands that have been announced.
import json { Json }
import time { Date }
import ./crew { Crew, Member, Target, as_typed, changes_only, plain_spaces }
import ./logbook {
  CheckIn, Logbook, MemberId, have_same_answers, keeps_legs, keeps_the_rest, max_moment_length,
}
import ./pace { Pace, SessionsAWeek, Headcount }

part proofs/voyage

// `mile` is its distance from the harbour, and `pace` is the one that it was placed by.
pub data Island is Json { mile: Int, pace: Pace, announced_on: Date }

pub type Refusal = behind_landfall
pub type MomentProblem = not_checked_in | long_moment

// The last island is the one that the boat is making for, and the class has landed on all the
// others. There are none while the boat is in the harbour.
pub type Voyage {
  pub readonly crew: Crew,
  pub readonly logbook: Logbook,
  pub readonly islands: List<Island>,
}
  // An island never moves once it's announced.
  claim every method { @islands.starts_with(old @islands) }
  claim every leg, island in @islands { start_of(@islands, leg) < island.mile }
  // The boat is never behind an island where the class has landed.
  claim if not @islands.is_empty() { start_of(@islands, @islands.size - 1) <= @logbook.total() }
  // Each part has its own few methods. So a change to the crew moves neither the boat nor an
  // island, and sailing changes no member.
  claim every method except [add_member, revise_member, set_listed] { identical(@crew, old @crew) }
  claim every method except [check_in, take_back, land_if_due_and_check_in, set_moment] {
    identical(@logbook, old @logbook)
  }
  claim every method except [set_sail, go_ashore, go_ashore_before, land_if_due_and_check_in] {
    @islands == old @islands
  }
  claim every method {
    if old @crew.is_sound() { @crew.is_sound() }
  }
  claim every method {
    if old @logbook.are_moments_short() { @logbook.are_moments_short() }
  }
  // A session keeps its leg. Only two methods begin one, and each claims which leg it goes on.
  claim every method { keeps_legs(old @logbook, @logbook) }
  claim every method except [check_in, land_if_due_and_check_in] {
    every day, _ in @logbook.sessions { old @logbook.sessions.has(day) }
  }
  // Each check-in is by a member and on a leg, so there's a postcard for it to go on.
  claim every _, session in @logbook.sessions {
    session.leg < @islands.size and every id, _ in session.check_ins { id < @crew.members.size }
  }

pub Voyage is Json

// Leg 0 starts at the harbour, and each of the others starts at the island before.
fn start_of(islands: [Island], leg: Int) -> Int {
  if leg <= 0 { 0 } else { islands[leg - 1].mile }
}

pub fn Voyage.new() -> Voyage { Voyage { crew: Crew(), logbook: Logbook(), islands: [] } }

pub fn Voyage.has_sailed(self) -> Bool { not @islands.is_empty() }

// The leg that's being sailed, which is also the number of landfalls so far.
pub fn Voyage.leg(self) -> Size { max(@islands.size - 1, 0) }

pub fn Voyage.leg_start(self, leg: Size) -> Int { start_of(@islands, leg) }

pub fn Voyage.leg_length(self, leg: Size) -> Int { @islands[leg].mile - @leg_start(leg) }

pub fn Voyage.has_absurd_pace(self) -> Bool { @islands.any(it => it.pace > pace.max_pace) }

// This passes the leg's length while the boat waits for the class to go ashore.
pub fn Voyage.miles_into_leg(self) -> Int {
  claim result
    == @logbook.total() - if @islands.size < 2 { 0 } else { @islands[@islands.size - 2].mile }

  @logbook.miles() - @leg_start(@leg())
}

// How many weeks away the island is, at the average of the last four weeks before today. Until
// there are four, it's at the pace that the island was announced with.
pub fn Voyage.weeks_to_go(self, today: Date) -> Int {
  require @has_sailed()
  spec recent = pace.weekly_miles(@logbook, @logbook.days().filter(it => it < today), 4)
  spec ours = if recent.size == 4 { recent.sum().ceil_div(4) } else { @islands[@leg()].pace }
  spec left = max(@islands[@leg()].mile - @logbook.total(), 0)
  claim result == (2 * left + ours) / (2 * ours)

  island = @islands[@leg()]
  our_pace = pace.settled_pace(@logbook, today) else island.pace
  pace.weeks_to_sail(max(island.mile - @logbook.miles(), 0), our_pace)
}

// How far beyond its island the sessions up to the end of a leg took the boat.
pub fn Voyage.miles_to_spare(self, leg: Size) -> Int {
  require leg < @islands.size

  // These are the miles that really carry: all that the boat is beyond the island, less what later
  // legs have added. It's only clamped before the boat arrives, or after a correction.
  claim result == max(@logbook.total() - @islands[leg].mile - @logbook.total_from(leg + 1), 0)
  claim if leg == @leg() { result == max(@logbook.total() - @islands[leg].mile, 0) }

  sailed = @logbook.sessions.values().sum(it => if it.leg <= leg { it.miles() } else { 0 })
  max(sailed - @islands[leg].mile, 0)
}

// The miles that were carried into a leg.
pub fn Voyage.head_start(self, leg: Size) -> Int {
  require leg < @islands.size
  claim result == max(@logbook.total() - start_of(@islands, leg) - @logbook.total_from(leg), 0)

  if leg == 0 { 0 } else { @miles_to_spare(leg - 1) }
}

pub fn Voyage.add_member(edit self, name: Str, target: Str, wants_no_fuss: Bool = false) {
  spec added = as_typed(name, target, true, wants_no_fuss)
  claim succeeds == (old @crew).has_room_for(added, none)
  claim if succeeds { @crew.members == old @crew.members + [added] }
  claim if fails { identical(self, old self) }

  @crew.add(name, target, wants_no_fuss: wants_no_fuss)
}

pub fn Voyage.revise_member(edit self, id: MemberId, name: Str, target: Str, wants_no_fuss: Bool) {
  require id < @crew.members.size
  spec revised = as_typed(name, target, (old @crew).members[id].is_listed, wants_no_fuss)
  claim succeeds == (old @crew).has_room_for(revised, id)
  claim if succeeds { changes_only(old @crew, @crew, id, revised) }
  claim if fails { identical(self, old self) }

  @crew.revise(id, name, target, wants_no_fuss)
}

pub fn Voyage.set_listed(edit self, id: MemberId, is_listed: Bool) {
  require id < @crew.members.size
  claim changes_only(old @crew, @crew, id, Member { ..(old @crew).members[id], is_listed })

  @crew.set_listed(id, is_listed)
}

// Announces the first island. It does nothing if that's been done, or if nobody is on the list.
// If the class hasn't said how many usually come, that's taken to be the whole list.
pub fn Voyage.set_sail(
  edit self,
  sessions_a_week: SessionsAWeek,
  today: Date,
  usually_come: Headcount? = none,
) {
  spec listed = old @crew.members.count(it => it.is_listed)
  spec sailors = if usually_come is some(count) and count < listed { count } else { listed }
  claim if old @has_sailed() or listed == 0 {
    identical(self, old self)
  } else {
    @islands.size == 1
      and @islands[0].pace == 2 * sailors * sessions_a_week
      and @islands[0].mile == 3 * @islands[0].pace
  }

  // Those who usually come get there in three weeks, even if none of them ever meets a target.
  claim if not old @has_sailed() and listed > 0 and usually_come is some(count) {
    @islands[0].mile <= 3 * sessions_a_week * count * 2
  }

  members = pace.expected_headcount(@crew.listed().size, usually_come)
  if @has_sailed() or members == 0 { return }

  expected = pace.expected_pace(members, sessions_a_week)
  mile = pace.next_island_mile(0, 0, expected)
  @islands.push(Island { mile, pace: expected, announced_on: today })
}

// The day has passed with no session logged, and there's already a postcard from after it.
spec fn Voyage.is_late(self, day: Date, today: Date) -> Bool {
  day < today and not @logbook.sessions.has(day) and any leg in 0..@leg() { day < @postmark(leg) }
}

// A late session goes on the first postcard from after it, and any other on the leg being sailed.
spec fn Voyage.is_leg_for(self, leg: Size, day: Date, today: Date) -> Bool {
  if not @is_late(day, today) { return leg == @leg() }
  leg < @leg() and day < @postmark(leg) and every earlier in 0..leg { @postmark(earlier) <= day }
}

// The ended leg that a new session belongs on, if it's late.
fn Voyage.late_leg(self, day: Date, today: Date) -> Size? {
  claim (result is not none) == @is_late(day, today)
  claim @is_leg_for(result else @leg(), day, today)

  if day >= today or @logbook.sessions.has(day) { return none }
  for leg in 0..@leg() {
    if day < @postmark(leg) { return leg }
  }

  none
}

// The target that an answer is about. A saved check-in keeps its own. A new one for an earlier day
// takes the one that was chosen for it, or else that of the member's latest visit before it, or
// else that of their earliest after it.
spec fn Voyage.is_target_for(
  self,
  target: Str?,
  day: Date,
  member: MemberId,
  today: Date,
  chosen: Target?,
) -> Bool {
  if @logbook.check_in_of(day, member) is some(saved) { return target == saved.target }
  if day < today and chosen is some(words) { return target == words }
  visits = @logbook.days().filter(it => @logbook.check_in_of(it, member) is not none)
  if day >= today or visits.is_empty() { return target == @crew.members[member].target }
  any visit in visits {
    target == @logbook.check_in_of(visit, member)?.target and every other in visits {
      if visit < day { not (visit < other < day) } else { visit <= other }
    }
  }
}

// The question shows this, and the answer saves it.
pub fn Voyage.target_for(self, day: Date, member: MemberId, today: Date, chosen: Target?) -> Text {
  require member < @crew.members.size
  claim @is_target_for(result, day, member, today, chosen)

  if @logbook.check_in_of(day, member) is some(saved) { return saved.target }
  present = @crew.members[member].target
  if day >= today { return present }
  if chosen is some(words) { return words }
  visits = @logbook.days().filter(it => @logbook.check_in_of(it, member) is not none)
  visit = visits.last_where(it => it < day) else visits.first() else return present
  @logbook.sessions[visit].check_ins[member].target
}

// Records a member's answer, in place of any that they've given that day. It makes no landfall.
pub fn Voyage.check_in(
  edit self,
  day: Date,
  member: MemberId,
  is_met: Bool,
  today: Date,
  chosen: Target? = none,
) {
  require @has_sailed() and member < @crew.members.size

  // The boat moves by the answer alone, whoever gives it and whatever their target is.
  spec earned = if is_met { 3 } else { 2 }
  spec written = (old @logbook).check_in_of(day, member)?.moment
  claim if succeeds {
    @logbook.total() == old @logbook.total() - old @logbook.miles_of(day, member) + earned
  }

  claim if succeeds {
    @logbook.check_in_of(day, member) is some(saved)
      and (old self).is_target_for(saved.target, day, member, today, chosen)
      and saved.is_met == is_met
      and saved.moment == written
  }

  claim fails == (old @logbook.miles_of(day, member) - earned > old @miles_into_leg())
  claim if old @logbook.check_in_of(day, member) is none { never fails }
  claim if fails { identical(self, old self) }
  claim keeps_the_rest(old @logbook, @logbook, day, member)

  claim every other: Date {
    other == day or @logbook.sessions.get(other)?.leg == old @logbook.sessions.get(other)?.leg
  }

  claim if not old @logbook.sessions.has(day) {
    (old self).is_leg_for(@logbook.sessions[day].leg, day, today)
  }

  // Correcting an old answer doesn't change the target that it was about, or its proud moment.
  moment = @logbook.check_in_of(day, member)?.moment
  check_in = CheckIn { target: @target_for(day, member, today, chosen), is_met, moment }
  if not @can_give_up(@logbook.miles_of(day, member) - check_in.miles()) {
    fail Refusal.behind_landfall
  }

  @logbook.record(day, member, check_in, @late_leg(day, today) else @leg())
}

// Takes back a check-in that was made by mistake.
pub fn Voyage.take_back(edit self, day: Date, member: MemberId) {
  require @has_sailed()
  claim fails == (old @logbook.miles_of(day, member) > old @miles_into_leg())
  claim if succeeds { @logbook.check_in_of(day, member) is none }
  claim if succeeds {
    @logbook.total() == old @logbook.total() - old @logbook.miles_of(day, member)
  }

  claim if fails { identical(self, old self) }
  claim keeps_the_rest(old @logbook, @logbook, day, member)

  if not @can_give_up(@logbook.miles_of(day, member)) { fail Refusal.behind_landfall }
  @logbook.erase(day, member)
}

// Gives a check-in its proud moment, in place of any that it had. A blank one removes it.
pub fn Voyage.set_moment(edit self, day: Date, member: MemberId, typed: Str) {
  spec plain = plain_spaces(typed)
  spec earlier = (old @logbook).check_in_of(day, member)
  claim succeeds == (earlier is not none and plain.char_count() <= 80)
  claim if succeeds and earlier is some(was) {
    @logbook.check_in_of(day, member)
      == CheckIn { ..was, moment: if plain.is_empty() { none } else { plain } }
  }

  claim if fails { identical(self, old self) }
  claim keeps_the_rest(old @logbook, @logbook, day, member)

  // It doesn't move the boat, or change anything that a class's postcard is made from.
  claim @logbook.total() == old @logbook.total() and have_same_answers(old @logbook, @logbook)

  check_in = @logbook.check_in_of(day, member) else fail MomentProblem.not_checked_in
  words = plain_spaces(typed)
  if words.char_count() > max_moment_length { fail MomentProblem.long_moment }
  moment: Text? = if words.is_empty() { none } else { words }
  @logbook.record(day, member, CheckIn { ..check_in, moment }, @logbook.sessions[day].leg)
}

fn Voyage.can_give_up(self, miles: Int) -> Bool { miles <= @miles_into_leg() }

// Who has a button on a day. Someone who has left the list keeps theirs for the days that they
// came.
pub fn Voyage.names_on(self, day: Date) -> List<MemberId> {
  claim every id, member in @crew.members {
    result.count(it => it == id)
      == if member.is_listed or @logbook.check_in_of(day, id) is not none { 1 } else { 0 }
  }

  @crew.roll()
    .filter(id => @crew.members[id].is_listed or @logbook.check_in_of(day, id) is not none)
}

// The days of a leg's sessions, earliest first.
pub fn Voyage.days_on(self, leg: Size) -> List<Date> {
  claim every day: Date { result.has(day) == (@logbook.sessions.get(day)?.leg == leg) }
  claim every later in 0..result.size {
    every earlier in 0..later { result[earlier] < result[later] }
  }

  @logbook.days().filter(day => @logbook.sessions[day].leg == leg)
}

// The day of an ended leg's last session, even if the class went ashore later. With no session
// left, it's the day of the landfall.
pub fn Voyage.postmark(self, leg: Size) -> Date {
  require leg < @leg()
  claim if @logbook.sessions.any((_, it) => it.leg == leg) {
    @logbook.sessions.get(result)?.leg == leg
      and every day, session in @logbook.sessions { session.leg != leg or day <= result }
  } else {
    result == @islands[leg + 1].announced_on
  }

  @days_on(leg).last() else @islands[leg + 1].announced_on
}

// A leg needs a session of its own, or its postcard would have nobody on it.
pub fn Voyage.has_arrived(self) -> Bool {
  claim result
    == (@has_sailed()
      and @logbook.total() >= @islands[@islands.size - 1].mile
      and any _, session in @logbook.sessions { session.leg == @islands.size - 1 })

  island = @islands.last() else return false
  @logbook.miles() >= island.mile and @logbook.sessions.any((_, it) => it.leg == @leg())
}

// The island that follows a landfall is placed by the class's recent pace. The extra miles are a
// head start: each comes off the three weeks that are left to sail, until only one week is.
spec fn is_next_island(was: Voyage, next: Island, day: Date) -> Bool {
  reached = was.islands.last() else return false
  extra = was.logbook.total() - reached.mile
  next.pace == (pace.recent_pace(was.logbook, day) else reached.pace)
    and next.mile - was.logbook.total() == max(3 * next.pace - extra, next.pace)
    and next.announced_on == day
}

// Makes landfall and announces the next island, if the boat has arrived. This is a step of its own
// so that the whole class can check in first, and nobody's tap is the one that got them there.
pub fn Voyage.go_ashore(edit self, day: Date) -> Bool {
  claim result == old @has_arrived()
  claim if not result { identical(self, old self) }
  claim if result { @islands.size == old @islands.size + 1 }

  // Every extra mile carries into the next leg.
  spec extra = old @logbook.total() - (old @islands)[old @leg()].mile
  claim if result { @miles_into_leg() == extra }
  claim identical(@logbook, old @logbook)

  // The page shows that same number before the landfall, on the postcard, and on the next leg.
  claim if result { old @miles_to_spare(@leg()) == extra }
  claim if result {
    @miles_to_spare(old @leg()) == extra and @head_start(@leg()) == extra
  }

  // The new island is from one to three weeks beyond the boat, at the pace that's announced with
  // it.
  claim if result {
    next = @islands[@leg()]
    next.pace <= next.mile - @logbook.total() <= 3 * next.pace
  }

  claim if result { is_next_island(old self, @islands[@leg()], day) }

  if not @has_arrived() { return false }
  reached = @islands[@leg()]
  recent = pace.recent_pace(@logbook, day) else reached.pace
  mile = pace.next_island_mile(reached.mile, @logbook.miles(), recent)
  @islands.push(Island { mile, pace: recent, announced_on: day })
  true
}

// The boat has arrived, and `day` would be a new session, later than all of this leg's.
spec fn Voyage.is_overdue(self, day: Date) -> Bool {
  @has_arrived() and every other, session in @logbook.sessions {
    other != day and (session.leg < @leg() or other < day)
  }
}

// If nobody went ashore at the session that reached the island, the next session does it first.
fn Voyage.go_ashore_before(edit self, day: Date) -> Bool {
  claim result == old @is_overdue(day)
  claim if not result { identical(self, old self) }
  claim if result {
    @islands.size == old @islands.size + 1 and is_next_island(old self, @islands[@leg()], day)
  }

  is_new_session = not @logbook.sessions.has(day) and @days_on(@leg()).all(other => other < day)
  is_new_session and @go_ashore(day)
}

// All that a member's tap does. If the class is overdue to go ashore, it does that first, and
// returns true.
pub fn Voyage.land_if_due_and_check_in(
  edit self,
  day: Date,
  member: MemberId,
  is_met: Bool,
  today: Date,
  chosen: Target? = none,
) -> Bool {
  require @has_sailed() and member < @crew.members.size

  // A landfall neither adds to the answer's miles nor takes any away.
  spec gained = (if is_met { 3 } else { 2 }) - old @logbook.miles_of(day, member)
  claim if succeeds { @logbook.total() == old @logbook.total() + gained }
  claim if succeeds { @logbook.check_in_of(day, member)?.is_met == is_met }
  claim @logbook.check_in_of(day, member)?.moment == (old @logbook).check_in_of(day, member)?.moment
  claim keeps_the_rest(old @logbook, @logbook, day, member)

  claim (old self).is_target_for(
    @logbook.check_in_of(day, member)?.target,
    day,
    member,
    today,
    chosen,
  )

  // Someone who had come before a forgotten day isn't given a target that they took up after it,
  // unless it's chosen for that day.
  claim if day < today and chosen is none and old @logbook.check_in_of(day, member) is none {
    every seen, session in old @logbook.sessions {
      if seen < day and session.check_ins.has(member) {
        any other, earlier in old @logbook.sessions {
          other < day
            and earlier.check_ins.get(member)?.target == @logbook.check_in_of(day, member)?.target
        }
      }
    }
  }

  // Only a correction is ever refused, and then the class hasn't gone ashore either.
  claim fails == (old @miles_into_leg() + gained < 0)
  claim if old @logbook.check_in_of(day, member) is none { never fails }
  claim if fails { identical(self, old self) }

  spec is_new = not old @logbook.sessions.has(day)
  spec lands = old @is_overdue(day) and not old @is_late(day, today)
  claim if is_new and not lands {
    (old self).is_leg_for(@logbook.sessions[day].leg, day, today)
  }

  // A forgotten session never puts anyone aboard for a leg that began after it. And no new session
  // changes the date on a postcard that has anyone on it.
  claim if is_new and day < today {
    every leg in 0..old @leg() {
      if day < (old self).postmark(leg) { @logbook.sessions[day].leg <= leg }
    }
  }

  claim if is_new {
    every leg in 0..old @leg() {
      (old self).days_on(leg).is_empty() or @postmark(leg) == (old self).postmark(leg)
    }
  }

  // The answer comes after the landfall. It has no say in where the next island goes, and isn't on
  // the postcard of the leg that has ended. A late session makes no landfall.
  claim if succeeds { result == lands }
  claim if lands {
    @islands.size == old @islands.size + 1
      and is_next_island(old self, @islands[@leg()], day)
      and @logbook.sessions.get(day)?.leg == @leg()
  } else {
    @islands == old @islands
  }

  has_landed = @late_leg(day, today) is none and @go_ashore_before(day)

  // The new postcard is from before this day, so a landfall doesn't make the session late.
  proof keeps_postmarks(old self, self)
  prove if has_landed { @postmark(old @leg()) < day and not @is_late(day, today) }

  @check_in(day, member, is_met, today, chosen: chosen)
  prove every other, _ in @logbook.sessions { other == day or old @logbook.sessions.has(other) }
  proof if is_new { keeps_postmarks(old self, self) }
  has_landed
}
