// The browser's wake lock. A test can't see it, so this has only bare calls.
import browser

pub port Backlight {
  keep_on() within forever
  let_go() within forever
}

pub data ScreenLock {}

var lock: WakeLockSentinel? = none

// If the browser refuses, the timer still works.
pub ScreenLock is Backlight {
  fn keep_on(self) -> Backlight.keep_on {
    if window.supports("WakeLock") {
      backlight.lock = await navigator.wake_lock.request() catch _ { return :ok }
    }

    :ok
  }

  fn let_go(self) -> Backlight.let_go {
    held = backlight.lock else return :ok
    await held.release() catch _ {}
    :ok
  }
}
