// The date on this device. It's kept up to date, since a tab may stay open for days.
import locale
import time

pub var date = read_date()

// A timer stands still while the device sleeps, so a longer wait would go on after it had woken.
task follow_date {
  loop {
    await sleep(1s)
    @date = read_date()
  }
}

fn read_date() -> time.Date { locale.local_date(Clock.now()) else time.date(Clock.now()) }
