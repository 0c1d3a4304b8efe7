// Today's date, which follows the device's clock while the page is open.
import locale
import time { Date }

pub var today = local_today()

fn local_today() -> Date {
  locale.local_date(Clock.now()) else panic("the clock is out of range")
}

// A tablet by the pool may stay open on this page for weeks.
task follow_the_calendar {
  loop {
    await sleep(10s)
    @today = local_today()
  }
}

// A sleeping tablet's timers stop, and its first tap mustn't go to the day when it fell asleep.
task notice_waking {
  loop {
    await Window.wait_for(["visibilitychange", "focus", "pointerdown"])
    @today = local_today()
  }
}
