import locale
import time { Date }

pub var date = local_date()

fn local_date() -> Date {
  now = Clock.now()
  locale.local_date(now) else time.date(now)
}

// A tab may be left open overnight.
task follow_the_clock {
  loop {
    await sleep(1m)
    @date = local_date()
  }
}
