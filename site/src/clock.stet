// The time on this device, for a page that may stay open for days.
import locale
import time

pub var now = Clock.now()
pub live today = locale.local_date(@now) else time.date(@now)

task tick {
  loop {
    await sleep(1m)
    @now = Clock.now()
  }
}
