// The browser's own speaker. All the other tests of sound are in sound.tests, which has a stand-in.
import test_tabs { becomes_true, wait }
import ../helpers { is_sound_on, open_two_lines, plea, start_timer }

with test_tabs

// The browser wakes its speaker in real time, so this can't say exactly when.
test "with the browser's own speaker, a reload is silent until there's a touch" {
  set_time_limit(120s)
  tab = start_timer(open_two_lines())
  tab.reload()
  wait(1s)
  expect tab.is_visible(plea)
  tab.click("Sound")
  expect becomes_true(4m, () => not tab.is_visible(plea))
  expect is_sound_on(tab)
}
