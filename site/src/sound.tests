import test_tabs { wait }
import ./helpers { chop, letter_counts, open_shop }

type QuietSpeaker {}

QuietSpeaker is Speaker {
  fn start(self, _tone: Tone) {}
}

test "Mute silences the shop, and Unmute brings it back" with test_tabs, Speaker = QuietSpeaker {} {
  set_time_limit(120s)
  tab = open_shop()
  tab.set_reduced_motion(each(false, true))
  chop(tab, "orange")
  wait(3s)
  heard = Speaker.start.calls.size
  expect heard > 0
  tab.click("Mute")
  chop(tab, "van")
  wait(3s)
  expect letter_counts(tab) == [28, 9, 3, 0] and Speaker.start.calls.size == heard
  tab.click("Unmute")
  chop(tab, "brave")
  wait(3s)
  expect Speaker.start.calls.size > heard
}
