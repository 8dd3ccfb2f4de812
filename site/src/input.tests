import test_tabs { BrowserTab, css, wait }
import ./helpers {
  Means, figure, is_held, lift, press_button, press_screen, start_monday, start_monday_on_phone,
  wait_for_report,
}

with test_tabs

test "holding a key stops the truck while the clock runs, and letting go drives on" {
  set_time_limit(120s)
  key = each("space", "down")
  tab = start_monday()
  tab.key_down(key)
  wait(8500ms)
  expect is_held(tab) and figure(tab, "time") == "1:52" and figure(tab, "bins") == "0/9"
  tab.key_up(key)
  wait(6s)
  expect not is_held(tab) and figure(tab, "bins") == "1/9"
}

test "a pointer holds the button or the lane, even if it slides off" {
  set_time_limit(120s)
  target = css(each("#hold", "#lane"))
  tab = start_monday()
  tab.hover(target)
  tab.pointer_down()
  tab.point_at(css("#time"), 5.0, 5.0)
  expect is_held(tab)
  tab.pointer_up()
  expect not is_held(tab)
}

test "the truck stays in until the last of several fingers and keys lets go" {
  tab = start_monday()
  tab.finger_down(css("#lane"), 100.0, 180.0)
  tab.finger_down(css("#lane"), 300.0, 180.0, finger: 2)
  tab.press("space")
  tab.finger_up()
  expect is_held(tab)
  tab.cancel_touch()
  expect not is_held(tab)
}

test "pausing stops the clock, and forgets a key that was held" {
  tab = start_monday()
  tab.key_down("space")
  wait(1500ms)
  tab.press("escape")
  tab.key_up("space")
  wait(5s)
  tab.click("Carry on")
  expect figure(tab, "time") == "1:59" and not is_held(tab)
}

test "the space bar doesn't press the pause button when that has the focus" {
  tab = start_monday()
  tab.click("Pause")
  expect tab.is_visible("Tea break")
  tab.press("escape")
  tab.press_in("Pause", "space")
  expect not tab.is_visible("Tea break")
}

test "the round stays paused if Escape is held for long enough to repeat" {
  tab = start_monday()
  tab.key_down("escape")
  wait(500ms)
  tab.key_repeat("escape")
  tab.key_up("escape")
  wait(5s)
  expect tab.is_visible("Tea break") and figure(tab, "time") == "2:00"
}

// Lets a key that's down repeat and come up, which mustn't open or close anything.
fn expect_no_second_press(tab: BrowserTab, key: Str) {
  headings = tab.texts(css("h1, h2"))
  for _ in 0..3 {
    wait(500ms)
    tab.key_repeat(key)
    expect tab.texts(css("h1, h2")) == headings
  }

  tab.key_up(key)
  expect tab.texts(css("h1, h2")) == headings
}

test "a key that's down when the pause card opens presses nothing on it" {
  set_time_limit(120s)
  key = each("space", "enter", "down", "r")
  tab = start_monday()
  tab.key_down(key)
  tab.click("Pause")
  expect tab.is_visible("Tea break")
  expect_no_second_press(tab, key)
}

test "a key that leaves the pause card presses nothing on the next screen" {
  set_time_limit(120s)
  tab = start_monday()
  tab.press("escape")
  tab.focus(each("Menu", "Start again", "Carry on"))
  key = each("enter", "escape")
  tab.key_down(key)
  expect not tab.is_visible("Tea break")
  expect_no_second_press(tab, key)
}

test "an Escape that's still down when the round ends doesn't dismiss the report" {
  set_time_limit(240s)
  tab = start_monday()
  tab.click("Pause")
  tab.key_down("escape")
  wait(80s)
  expect tab.is_visible("Quite a parade")
  expect_no_second_press(tab, "escape")
}

test "leaving the tab pauses the round, and lets go of a key whose release is never heard" {
  tab = start_monday()
  tab.key_down("down")
  tab.hide()
  wait(1m)
  tab.show()
  expect tab.is_visible("Tea break") and figure(tab, "time") == "2:00"
  tab.click("Carry on")
  expect not is_held(tab)
}

test "R starts the round again, paused or not" {
  set_time_limit(120s)
  tab = start_monday()
  wait(6s)
  expect figure(tab, "bins") == "1/9"
  if each(false, true) { tab.click("Pause") }
  tab.press("r")
  expect figure(tab, "time") == "2:00" and figure(tab, "bins") == "0/9"
}

test "muting is remembered, and M undoes it" {
  tab = start_monday()
  tab.click("Mute")
  tab.reload()
  tab.click("Start Monday's round")
  expect tab.attribute("Mute", "aria-pressed") == "true"
  tab.press("m")
  expect tab.attribute("Mute", "aria-pressed") == "false"
}

test "a finger that's holding as the round ends leaves the report open, and a fresh tap works" {
  set_time_limit(240s)
  (width, height, x, y, holding) = each(
    (320, 568, 210.0, 503.0, 500ms),
    (320, 568, 210.0, 503.0, 2s),
    (390, 844, 284.0, 596.0, 500ms),
  )
  tab = start_monday_on_phone(width, height)
  wait(78250ms)
  tab.finger_down(css("main"), x, y)
  expect is_held(tab)
  wait(holding)
  tab.finger_up()
  expect figure(tab, "verdict").starts_with("You finished with 50 honks and 42 seconds to spare.")
  tab.tap("On to Tuesday")
  expect tab.is_visible("Start Tuesday's round")
}

type Card = pause_card | report | menu

// Goes from a round to the screen that comes before this card.
fn approach(tab: BrowserTab, card: Card) {
  if card == :menu { tab.click("Pause") }
}

fn bring_up(tab: BrowserTab, card: Card) {
  match card {
    :pause_card => tab.press("escape")
    :report => wait_for_report(tab)
    :menu => tab.press_in("Menu", "enter")
  }
}

// The middle of each thing that can be chosen on the card that's showing, and a spot outside it.
fn spots_on_card(tab: BrowserTab) -> List<(F64, F64)> {
  boxes = tab.bounding_boxes(css(":is(dialog, section) :is(button, summary)"))
  boxes.map(box => (box.x + box.width / 2.0, box.y + box.height / 2.0)) + [(3.0, 140.0)]
}

test "a finger or a mouse that's down before a card opens chooses nothing, wherever it is" {
  set_time_limit(5m)
  (card, pointer) = (each(Card.all), each(Means.finger(1), Means.mouse))
  tab = start_monday_on_phone(320, 568)
  approach(tab, card)
  bring_up(tab, card)
  for (x, y) in spots_on_card(tab) {
    tab.reload()
    tab.tap("Start Monday's round")
    approach(tab, card)
    press_screen(tab, pointer, x, y)
    bring_up(tab, card)
    wait(500ms)
    shown = tab.screen()
    lift(tab, pointer)
    expect tab.screen() == shown
  }
}

test "a key that's been down since the round presses nothing on the menu" {
  set_time_limit(120s)
  key = each("space", "enter", "down", "r")
  tab = start_monday()
  tab.key_down(key)
  tab.click("Pause")
  tab.click("Menu")
  expect_no_second_press(tab, key)
}

test "a press outside the pause card chooses nothing, so the card stays" {
  pointer = each(Means.finger(1), Means.mouse)
  tab = start_monday()
  tab.press("escape")
  wait(1s)
  press_screen(tab, pointer, 3.0, 140.0)
  lift(tab, pointer)
  expect tab.is_visible("Tea break")
}

fn is_muted(tab: BrowserTab) -> Bool { tab.attribute("Mute", "aria-pressed") == "true" }

// Drives Monday for ten seconds, and then a finger holds at this spot for two.
fn held_by_finger(x: F64, y: F64) -> BrowserTab {
  tab = start_monday_on_phone(390, 844)
  wait(10s)
  press_screen(tab, :finger(1), x, y)
  wait(2s)
  expect figure(tab, "spare") == "40"
  tab
}

test "a second finger pauses, and the card stays when both have lifted" {
  set_time_limit(240s)

  // The first finger is on the big button, above the card, or where the card's buttons will be.
  (x, y) = each((195.0, 800.0), (100.0, 200.0), (284.0, 500.0))
  tab = held_by_finger(x, y)
  tab.finger_down("Pause", 20.0, 20.0, finger: 2)
  for finger in each([1, 2], [2, 1]) { tab.finger_up(finger: finger) }
  wait(3s)
  expect tab.is_visible("Tea break")
  tab.tap("Carry on")
  wait(3s)
  expect not is_held(tab) and (figure(tab, "spare"), figure(tab, "time")) == ("40", "1:45")
}

test "a second finger mutes and unmutes, while the truck stays parked" {
  set_time_limit(120s)
  tab = held_by_finger(195.0, 800.0)
  for is_off in [true, false] {
    press_button(tab, :finger(2), "Mute")
    wait(1s)
    expect is_muted(tab) == is_off and is_held(tab)
  }

  expect figure(tab, "spare") == "38"
}

// Starts Monday afresh, with the sound on, and returns what the page shows after `press`.
fn shown_after(tab: BrowserTab, holder: Str, press: fn()) -> Text {
  tab.store(:local, "muted", none)
  tab.reload()
  tab.tap("Start Monday's round")
  if holder == "finger" { tab.finger_down(css("#hold"), 20.0, 20.0) }
  if holder == "space" { tab.key_down("space") }
  press()
  wait(250ms)
  shown = tab.screen()
  if holder == "finger" { tab.finger_up() }
  if holder == "space" { tab.key_up("space") }
  shown
}

test "each of the scoreboard's buttons does just what its key does, whatever presses it or holds" {
  set_time_limit(5m)
  holder = each("nothing", "finger", "space")
  tab = start_monday_on_phone(480, 360)
  buttons = commands.filter(command => tab.count(css("header [aria-label='{command.label}']")) == 1)
  expect buttons.size == tab.count(css("header button"))
  untouched = shown_after(tab, holder, () => {})
  for button in buttons {
    by_key = shown_after(tab, holder, () => tab.press(button.keys))
    expect by_key != untouched
    for means in [Means.finger(2), Means.mouse, Means.enter] {
      expect shown_after(tab, holder, () => press_button(tab, means, button.label)) == by_key
    }
  }
}

test "M mutes on the pause card, and a right click neither pauses nor unmutes" {
  tab = start_monday()
  tab.click("Pause")
  tab.press("m")
  expect tab.is_visible("Tea break") and tab.stored(:local, "muted") == "true"
  tab.click("Carry on")
  tab.right_click("Pause")
  tab.right_click("Mute")
  wait(2s)
  expect not tab.is_visible("Tea break") and figure(tab, "time") == "1:58" and is_muted(tab)
}
