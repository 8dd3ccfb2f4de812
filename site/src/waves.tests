// Waving on, as the player meets it. The wave's own rules are tested in rules/.
import test_tabs { BrowserTab, css, role, wait }
import ./art/camera { follow }
import ./art/effects { call_spot }
import ./art/figures { truck_pose }
import ./helpers {
  can_wave, figure, is_held, open_menu, past_and_following, start_day, start_lane, start_monday,
  stop_after,
}
import ./rules/fixtures { stopped_after }
import ./rules/foreman { plan_for }
import ./rules/round { Round }
import ./rules/shift { Shift }
import ./rules/units { second, to_meters }

with test_tabs

const monday = Shift.weekday(:monday)

// Whether the arm and the bubble show, when the truck is where it is in this round.
fn wave_marks(tab: BrowserTab, round: Round) -> (Bool, Bool) {
  (traffic, box) = (round.traffic, tab.bounding_box(css("#lane")))
  camera = follow(traffic.lane, to_meters(traffic.truck.nose), box.width, box.height)
  truck = truck_pose(traffic, 0.0)
  arm = camera.to_screen(truck.moved(forward: 2.4, right: -1.2 - 4.0 / camera.scale).at)
  sleeve = tab.color_at(css("#lane"), arm.x, arm.y)
  call = call_spot(camera, truck)
  bubble = tab.color_at(css("#lane"), call.x, call.y - 7.0)
  (
    (sleeve.r, sleeve.g, sleeve.b) == (0xd7, 0xf5, 0x31),
    (bubble.r, bubble.g, bubble.b) == (0xff, 0xfa, 0xf0),
  )
}

test "Monday's commuters hold out for good, unless the first is waved on" {
  set_time_limit(120s)
  tab = start_monday()
  stop_after(tab, 10s)
  expect figure(tab, "mirror") == "Commuter sees 46 m and wants 51 m."
    and figure(tab, "spare") == "32"
  expect can_wave(tab)
  if each(false, true) {
    tab.press("w")
    wait(5s)
    expect past_and_following(tab) == ("2", "0") and is_held(tab) and not can_wave(tab)
    expect (figure(tab, "honks"), figure(tab, "spare")) == ("0", "27")
  } else {
    wait(20s)
    expect past_and_following(tab) == ("0", "2") and figure(tab, "spare") == "12"
  }
}

test "the truck waits for a van that was waved on, and the round earns its star and its best" {
  set_time_limit(240s)
  tab = start_day("Thursday")
  stop_after(tab, 8s)
  expect figure(tab, "past") == "2"
    and figure(tab, "mirror") == "Delivery van sees 53 m and wants 63 m."
  tab.press("w")
  wait(1s)
  tab.key_up("space")
  expect figure(tab, "mirror") == "You'll pull out as soon as they're past."
  while figure(tab, "verdict") == "" {
    expect figure(tab, "spare") == "16"
    wait(2s)
  }

  expect figure(tab, "verdict").starts_with("You finished with 45 honks and 16 seconds to spare.")
  expect tab.is_visible(role(:img, "1 of 3 stars"))
  expect figure(tab, "tally") == "10 joined: 3 past, 7 still following"
  expect tab.stored(:local, "logbook") == `{"scores":{"thursday":{"honks":45,"seconds_left":16}}}`
}

test "a wave shows an arm and a bubble for about a second" {
  set_time_limit(120s)
  tab = start_monday()
  stop_after(tab, 10s)
  (width, height) = each((1280, 800), (320, 568), (568, 320))
  tab.resize(width, height)
  parked = stopped_after(monday, 10 * second)
  wait(250ms)
  expect wave_marks(tab, parked) == (false, false)
  tab.press("w")
  for is_showing in [true, true, true, false, false] {
    wait(if is_showing { 250ms } else { 500ms })
    expect wave_marks(tab, parked) == (is_showing, is_showing)
  }
}

test "a wave in a blind spot shows no arm, and the driver stays put" {
  set_time_limit(120s)
  tab = start_monday()
  stop_after(tab, 0s)
  tab.press("w")
  wait(500ms)
  expect wave_marks(tab, stopped_after(monday, 0)) == (false, false)
  wait(5s)
  expect figure(tab, "mirror") == "Commuter sees 36 m and wants 56 m."
  expect past_and_following(tab) == ("0", "2")
}

test "when the view is too short for a wave, the button is dimmed and W shows no arm" {
  set_time_limit(120s)
  tab = start_monday()
  stop_after(tab, 21s)
  expect figure(tab, "mirror") == "Commuter sees 43 m and wants 46 m."
  expect figure(tab, "spare") == "32" and not can_wave(tab)
  tab.press("w")
  wait(500ms)
  expect wave_marks(tab, stopped_after(monday, 21 * second)) == (false, false)
  wait(4500ms)
  expect figure(tab, "past") == "0"
}

test "the wave's button is dimmed while a car is coming, and lit again once that has gone by" {
  set_time_limit(120s)
  tab = start_monday()
  stop_after(tab, 10s)
  parked = stopped_after(monday, 10 * second)
  expect can_wave(tab)
  wait(25s)
  expect not can_wave(tab)
  tab.press("w")
  wait(500ms)
  expect wave_marks(tab, parked) == (false, false)
  wait(4500ms)
  expect can_wave(tab) and past_and_following(tab) == ("0", "2")
  tab.press("w")
  wait(500ms)
  expect wave_marks(tab, parked) == (true, true)
  wait(4500ms)
  expect past_and_following(tab) == ("2", "0")
}

test "a wave while the truck is driving or slowing does nothing, then or later" {
  set_time_limit(120s)
  tab = start_monday()
  wait(5s)
  expect not can_wave(tab)
  tab.press("w")
  wait(500ms)
  expect wave_marks(tab, stopped_after(monday, 11 * second / 2, holding: 0)) == (false, false)
  wait(4500ms)
  tab.key_down("space")
  wait(250ms)
  expect not can_wave(tab)
  tab.press("w")
  wait(750ms)
  expect wave_marks(tab, stopped_after(monday, 10 * second, holding: second)) == (false, false)
  wait(9s)
  expect figure(tab, "mirror") == "Commuter sees 46 m and wants 51 m."
  expect past_and_following(tab) == ("0", "2")
}

test "nobody can wave for the foreman" {
  set_time_limit(5m)
  tab = start_day("Wednesday")
  wait(86s)
  expect figure(tab, "honks") == "106"
  tab.click("Show me")
  var round = Round(:wednesday), chances = 0, parked_tries = 0
  plan = plan_for(round) else panic("the foreman can win every round")
  while round.outcome() is none {
    // W is pressed every second, and at each frame when the player's own wave would have worked.
    had_chance = round.can_wave(plan.is_holding(round.traffic.now))
    is_trying = had_chance or round.traffic.now % second == 0
    if is_trying {
      expect not can_wave(tab)
      tab.press("w")
    }

    if had_chance { chances += 1 }
    wait(250ms)
    for _ in 0..second / 4 { round.step(plan.is_holding(round.traffic.now)) }
    if is_trying and round.traffic.truck.is_parked() {
      expect wave_marks(tab, round) == (false, false)
      parked_tries += 1
    }
  }

  expect chances == 5 and parked_tries > 5
  expect figure(tab, "verdict").starts_with("He finished with 0 honks and 4 seconds to spare.")
}

test "keeping W down is one wave, and the next press is for the next driver" {
  set_time_limit(240s)
  tab = open_menu()
  start_lane(tab, 3)
  stop_after(tab, 28s)
  expect past_and_following(tab) == ("1", "5")
  tab.key_down("w")
  for _ in 0..20 {
    wait(500ms)
    tab.key_repeat("w")
  }

  expect past_and_following(tab) == ("2", "4")
  tab.key_up("w")
  tab.press("w")
  wait(5s)
  expect past_and_following(tab) == ("3", "3") and is_held(tab)
}

test "the pause card lists W, and a wave there isn't kept for later" {
  set_time_limit(120s)
  tab = start_monday()
  stop_after(tab, 10s)
  tab.press("escape")
  tab.click("Keyboard shortcuts")
  expect tab.texts(css("dialog dl")) == ["Wave on W Pause Esc Start again R Mute M"]
  tab.press("w")
  tab.click("Carry on")
  tab.key_down("down")
  wait(5s)
  expect past_and_following(tab) == ("0", "2")
}

test "the button waves once for each press, whatever presses it" {
  set_time_limit(240s)
  tab = open_menu()
  start_lane(tab, 3)
  stop_after(tab, 28s)

  // Each press lasts until the next driver has become first, and could use a wave.
  tab.hover("Wave on")
  tab.pointer_down()
  wait(10s)
  tab.pointer_up()
  wait(5s)
  expect past_and_following(tab) == ("2", "4") and tab.is_focused(css("#hold"))

  tab.focus("Wave on")
  tab.key_down("enter")
  wait(10s)
  tab.key_repeat("enter")
  tab.key_up("enter")
  wait(5s)
  expect past_and_following(tab) == ("3", "3")

  tab.finger_down("Wave on", 20.0, 20.0)
  wait(10s)
  tab.finger_up()
  wait(5s)
  expect past_and_following(tab) == ("4", "2") and is_held(tab) and can_wave(tab)
}

test "a finger on the wave's dimmed button neither holds the truck nor lets it go" {
  set_time_limit(120s)
  tab = start_monday()
  tab.finger_down("Wave on", 20.0, 20.0)
  expect not can_wave(tab) and not is_held(tab)
  tab.finger_down(css("#hold"), 20.0, 20.0, finger: 2)
  tab.finger_up()
  expect is_held(tab)
}
