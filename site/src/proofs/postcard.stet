part of postcard

proof fn same_days(one: Voyage, other: Voyage, leg: Size) {
  require have_same_answers(one.logbook, other.logbook)
  claim one.logbook.days() == other.logbook.days() and one.days_on(leg) == other.days_on(leg)

  same_members_sorted(one.logbook.days(), other.logbook.days(), (a, b) => a < b)
  same_members_sorted(one.days_on(leg), other.days_on(leg), (a, b) => a < b)
}

proof fn same_people(one: Voyage, other: Voyage, leg: Size) {
  require have_same_answers(one.logbook, other.logbook)
  claim every member: MemberId { took_part(one, leg, member) == took_part(other, leg, member) }

  prove every day, session in one.logbook.sessions {
    every member, _ in session.check_ins {
      if session.leg == leg { took_part(other, leg, member) }
    }
  } by {
    prove other.logbook.sessions.get(day)?.leg == session.leg
  }
}

proof fn same_mentions(one: [Mention], other: [Mention]) {
  require is_in_order(one) and is_in_order(other)
  require every a in one {
    any b in other { a == b }
  }

  require every b in other {
    any a in one { a == b }
  }

  claim one == other
}
