import test_tabs { BrowserTab, css, wait }
import ./helpers {
  Means, figure, is_held, lift, press_screen, start_monday, start_monday_on_phone, wait_for_report,
}

with test_tabs

test "the round stays paused if Escape is held for long enough to repeat" {
  tab = start_monday()
  tab.key_down("escape")
  wait(500ms)
  tab.key_repeat("escape")
  tab.key_up("escape")
  wait(5s)
  expect tab.is_visible("Tea break") and figure(tab, "time") == "2:00"
}

// Lets a key that's down repeat and come up, which mustn't open or close anything.
fn expect_no_second_press(tab: BrowserTab, key: Str) {
  headings = tab.texts(css("h1, h2"))
  for _ in 0..3 {
    wait(500ms)
    tab.key_repeat(key)
    expect tab.texts(css("h1, h2")) == headings
  }

  tab.key_up(key)
  expect tab.texts(css("h1, h2")) == headings
}

test "a key that's down when the pause card opens presses nothing on it" {
  set_time_limit(120s)
  key = each("space", "enter", "down", "r")
  tab = start_monday()
  tab.key_down(key)
  tab.click("Pause")
  expect tab.is_visible("Tea break")
  expect_no_second_press(tab, key)
}

test "a key that leaves the pause card presses nothing on the next screen" {
  set_time_limit(120s)
  tab = start_monday()
  tab.press("escape")
  tab.focus(each("Menu", "Start again", "Carry on"))
  key = each("enter", "escape")
  tab.key_down(key)
  expect not tab.is_visible("Tea break")
  expect_no_second_press(tab, key)
}

test "an Escape that's still down when the round ends doesn't dismiss the report" {
  set_time_limit(240s)
  tab = start_monday()
  tab.click("Pause")
  tab.key_down("escape")
  wait(80s)
  expect tab.is_visible("Quite a parade")
  expect_no_second_press(tab, "escape")
}

test "a key that's been down since the round presses nothing on the menu" {
  set_time_limit(120s)
  key = each("space", "enter", "down", "r")
  tab = start_monday()
  tab.key_down(key)
  tab.click("Pause")
  tab.click("Menu")
  expect_no_second_press(tab, key)
}

test "a finger that's holding as the round ends leaves the report open, and a fresh tap works" {
  set_time_limit(240s)
  (width, height, x, y, holding) = each(
    (320, 568, 210.0, 503.0, 500ms),
    (320, 568, 210.0, 503.0, 2s),
    (390, 844, 284.0, 596.0, 500ms),
  )
  tab = start_monday_on_phone(width, height)
  wait(78250ms)
  tab.finger_down(css("main"), x, y)
  expect is_held(tab)
  wait(holding)
  tab.finger_up()
  expect figure(tab, "verdict").starts_with("You finished with 50 honks and 42 seconds to spare.")
  tab.tap("On to Tuesday")
  expect tab.is_visible("Start Tuesday's round")
}

type Card = pause_card | report | menu

// Goes from a round to the screen that comes before this card.
fn approach(tab: BrowserTab, card: Card) {
  if card == :menu { tab.click("Pause") }
}

fn bring_up(tab: BrowserTab, card: Card) {
  match card {
    :pause_card => tab.press("escape")
    :report => wait_for_report(tab)
    :menu => tab.press_in("Menu", "enter")
  }
}

// The middle of each thing that can be chosen on the card that's showing, and a spot outside it.
fn spots_on_card(tab: BrowserTab) -> List<(F64, F64)> {
  boxes = tab.bounding_boxes(css(":is(dialog, section) :is(button, summary)"))
  boxes.map(box => (box.x + box.width / 2.0, box.y + box.height / 2.0)) + [(3.0, 140.0)]
}

test "a finger or a mouse that's down before a card opens chooses nothing, wherever it is" {
  set_time_limit(5m)
  (card, pointer) = (each(Card.all), each(Means.finger(1), Means.mouse))
  tab = start_monday_on_phone(320, 568)
  approach(tab, card)
  bring_up(tab, card)
  for (x, y) in spots_on_card(tab) {
    tab.reload()
    tab.tap("Start Monday's round")
    approach(tab, card)
    press_screen(tab, pointer, x, y)
    bring_up(tab, card)
    wait(500ms)
    shown = tab.screen()
    lift(tab, pointer)
    expect tab.screen() == shown
  }
}

test "a press outside the pause card chooses nothing, so the card stays" {
  pointer = each(Means.finger(1), Means.mouse)
  tab = start_monday()
  tab.press("escape")
  wait(1s)
  press_screen(tab, pointer, 3.0, 140.0)
  lift(tab, pointer)
  expect tab.is_visible("Tea break")
}
