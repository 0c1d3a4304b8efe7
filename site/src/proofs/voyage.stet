part of voyage

// A postmark stays if its leg loses no session, and gains none that's later.
proof fn keeps_postmarks(was: Voyage, now: Voyage) {
  require now.islands.starts_with(was.islands)
  require every day, session in was.logbook.sessions {
    now.logbook.sessions.get(day)?.leg == session.leg
  }

  require every day, session in now.logbook.sessions {
    was.logbook.sessions.has(day) or session.leg >= was.leg() or day < was.postmark(session.leg)
  }

  claim every leg in 0..was.leg() {
    if identical(was.logbook, now.logbook) or not was.days_on(leg).is_empty() {
      now.postmark(leg) == was.postmark(leg)
    }
  }
}
