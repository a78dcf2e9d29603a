// Whether a screen may still say that a bundle is clear. Stet's own notice of an outage can be
// dismissed, so the screen asks the server for itself, and takes silence for a no.
import calls { CallError }
import router

// An answer can be as old as it was slow, so a screen is wrong for at most 20 + 10 + 20 seconds.
const time_between_checks = 10s
const time_to_answer = 20s
const time_between_retries = 2s

pub helper freshness() {
  // Back shows a screen as it was left.
  pub var is_stale = router.arrival is :back_forward

  // `is_current` asks the server again, and compares its answer with the screen. This never
  // returns.
  pub fn keep_checking(is_current: fn() -> Bool fails CallError) {
    if not @is_stale { await pause(time_between_checks) }
    loop {
      answer: Bool? = await race(
        () => await is_current() catch _ { none },
        () => {
          await sleep(time_to_answer)
          none
        },
      )

      @is_stale = answer != true
      if answer == false { Server.refresh() }
      await pause(if @is_stale { time_between_retries } else { time_between_checks })
    }
  }
}

fn pause(time: Duration) {
  await race(
    () => await sleep(time),
    () => await Window.wait_for(["online", "offline", "visibilitychange"]),
  )
}
