import test_tabs { wait }
import ../support/gestures { open_calm, surface, tap_slider }
import ../support/reading { teeth_of }

// This stays asleep the first time that it's woken, as a phone's does under the first finger.
type PhoneSpeaker { wakings: Int = 0 }

PhoneSpeaker is Speaker {
  fn wake(edit self) { @wakings += 1 }
  fn is_awake(self) -> Bool { @wakings > 1 }
  fn click(self, _delay: F64, _pitch: F64) {}
}

with test_tabs, Speaker = PhoneSpeaker {}

test "the first touch saves up no clicks to play all at once, and the next pull is heard" {
  tab = open_calm()
  teeth = teeth_of(tab, 1)
  tab.finger_down(surface(), teeth[0].x, teeth[0].y)
  tab.finger_move(surface(), teeth[60].x, teeth[60].y)
  expect Speaker.click.calls.is_empty()
  tab.finger_up()
  tab.press_in("Zipper 1 in sheet 1", "right")
  wait(1s)
  expect Speaker.click.calls.size == 4
}

test "a first tap is heard as its slider runs, unless the sound is off" {
  (tab, wants_sound) = (open_calm(), each(true, false))
  if not wants_sound { tab.click("Turn sound off") }
  tap_slider(tab, 1)
  expect Speaker.click.calls.size == if wants_sound { 4 } else { 0 }
}

test "a run wakes the speaker and sounds like taps, unless the sound is off" {
  (tab, wants_sound) = (open_calm(), each(true, false))
  if not wants_sound { tab.click("Turn sound off") }
  tab.click("Preview")

  // This moves nothing, and uses up the waking that the speaker ignores.
  tab.press_in("Zipper 1 in sheet 1", "home")
  tab.click("Open it for me")
  wait(3s)
  expect Speaker.click.calls.size == if wants_sound { 3 * 4 } else { 0 }
}
