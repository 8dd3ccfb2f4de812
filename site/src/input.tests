import test_tabs { BrowserTab, css, wait }
import ./helpers {
  Means, figure, is_held, press_button, press_screen, start_monday, start_monday_on_phone,
}

with test_tabs

test "holding a key stops the truck while the clock runs, and letting go drives on" {
  set_time_limit(120s)
  key = each("space", "down")
  tab = start_monday()
  tab.key_down(key)
  wait(8500ms)
  expect is_held(tab) and figure(tab, "time") == "1:52" and figure(tab, "bins") == "0/9"
  tab.key_up(key)
  wait(6s)
  expect not is_held(tab) and figure(tab, "bins") == "1/9"
}

test "a pointer holds the button or the lane, even if it slides off" {
  set_time_limit(120s)
  target = css(each("#hold", "#lane"))
  tab = start_monday()
  tab.hover(target)
  tab.pointer_down()
  tab.point_at(css("#time"), 5.0, 5.0)
  expect is_held(tab)
  tab.pointer_up()
  expect not is_held(tab)
}

test "the truck stays in until the last of several fingers and keys lets go" {
  tab = start_monday()
  tab.finger_down(css("#lane"), 100.0, 180.0)
  tab.finger_down(css("#lane"), 300.0, 180.0, finger: 2)
  tab.press("space")
  tab.finger_up()
  expect is_held(tab)
  tab.cancel_touch()
  expect not is_held(tab)
}

test "pausing stops the clock, and forgets a key that was held" {
  tab = start_monday()
  tab.key_down("space")
  wait(1500ms)
  tab.press("escape")
  tab.key_up("space")
  wait(5s)
  tab.click("Carry on")
  expect figure(tab, "time") == "1:59" and not is_held(tab)
}

test "the space bar doesn't press the pause button when that has the focus" {
  tab = start_monday()
  tab.click("Pause")
  expect tab.is_visible("Tea break")
  tab.press("escape")
  tab.press_in("Pause", "space")
  expect not tab.is_visible("Tea break")
}

test "leaving the tab pauses the round, and lets go of a key whose release is never heard" {
  tab = start_monday()
  tab.key_down("down")
  tab.hide()
  wait(1m)
  tab.show()
  expect tab.is_visible("Tea break") and figure(tab, "time") == "2:00"
  tab.click("Carry on")
  expect not is_held(tab)
}

test "R starts the round again, paused or not" {
  set_time_limit(120s)
  tab = start_monday()
  wait(6s)
  expect figure(tab, "bins") == "1/9"
  if each(false, true) { tab.click("Pause") }
  tab.press("r")
  expect figure(tab, "time") == "2:00" and figure(tab, "bins") == "0/9"
}

test "muting is remembered, and M undoes it" {
  tab = start_monday()
  tab.click("Mute")
  tab.reload()
  tab.click("Start Monday's round")
  expect tab.attribute("Mute", "aria-pressed") == "true"
  tab.press("m")
  expect tab.attribute("Mute", "aria-pressed") == "false"
}

fn is_muted(tab: BrowserTab) -> Bool { tab.attribute("Mute", "aria-pressed") == "true" }

// Drives Monday for ten seconds, and then a finger holds at this spot for two.
fn held_by_finger(x: F64, y: F64) -> BrowserTab {
  tab = start_monday_on_phone(390, 844)
  wait(10s)
  press_screen(tab, :finger(1), x, y)
  wait(2s)
  expect figure(tab, "spare") == "40"
  tab
}

test "a second finger pauses, and the card stays when both have lifted" {
  set_time_limit(240s)

  // The first finger is on the big button, above the card, or where the card's buttons will be.
  (x, y) = each((195.0, 800.0), (100.0, 200.0), (284.0, 500.0))
  tab = held_by_finger(x, y)
  tab.finger_down("Pause", 20.0, 20.0, finger: 2)
  for finger in each([1, 2], [2, 1]) { tab.finger_up(finger: finger) }
  wait(3s)
  expect tab.is_visible("Tea break")
  tab.tap("Carry on")
  wait(3s)
  expect not is_held(tab) and (figure(tab, "spare"), figure(tab, "time")) == ("40", "1:45")
}

test "a second finger mutes and unmutes, while the truck stays parked" {
  set_time_limit(120s)
  tab = held_by_finger(195.0, 800.0)
  for is_off in [true, false] {
    press_button(tab, :finger(2), "Mute")
    wait(1s)
    expect is_muted(tab) == is_off and is_held(tab)
  }

  expect figure(tab, "spare") == "38"
}

// Starts Monday afresh, with the sound on, and returns what the page shows after `press`.
fn shown_after(tab: BrowserTab, holder: Str, press: fn()) -> Text {
  tab.store(:local, "muted", none)
  tab.reload()
  tab.tap("Start Monday's round")
  if holder == "finger" { tab.finger_down(css("#hold"), 20.0, 20.0) }
  if holder == "space" { tab.key_down("space") }
  press()
  wait(250ms)
  shown = tab.screen()
  if holder == "finger" { tab.finger_up() }
  if holder == "space" { tab.key_up("space") }
  shown
}

test "each of the scoreboard's buttons does just what its key does, whatever presses it or holds" {
  set_time_limit(5m)
  holder = each("nothing", "finger", "space")
  tab = start_monday_on_phone(480, 360)
  buttons = commands.filter(command => tab.count(css("header [aria-label='{command.label}']")) == 1)
  expect buttons.size == tab.count(css("header button"))
  untouched = shown_after(tab, holder, () => {})
  for button in buttons {
    by_key = shown_after(tab, holder, () => tab.press(button.keys))
    expect by_key != untouched
    for means in [Means.finger(2), Means.mouse, Means.enter] {
      expect shown_after(tab, holder, () => press_button(tab, means, button.label)) == by_key
    }
  }
}

test "M mutes on the pause card, and a right click neither pauses nor unmutes" {
  tab = start_monday()
  tab.click("Pause")
  tab.press("m")
  expect tab.is_visible("Tea break") and tab.stored(:local, "muted") == "true"
  tab.click("Carry on")
  tab.right_click("Pause")
  tab.right_click("Mute")
  wait(2s)
  expect not tab.is_visible("Tea break") and figure(tab, "time") == "1:58" and is_muted(tab)
}
