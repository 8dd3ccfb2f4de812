import test_tabs { BrowserTab, css, role, wait }
import ./helpers { figure, is_held, open_menu, start_day, start_monday, wait_for_report }

with test_tabs

test "the menu starts the chosen day from its beginning" {
  tab = open_menu()
  tab.click("Friday")
  expect figure(tab, "blurb") == "Church Lane. The whole village is late for the wedding."
  tab.click("Start Friday's round")
  expect ["time", "bins", "honks", "past"].map(id => figure(tab, id)) == ["2:15", "0/11", "0", "0"]
  tab.click("Pause")
  tab.click("Menu")
  expect tab.is_focused("Start Friday's round")
  tab.press("space")
  expect figure(tab, "time") == "2:15" and not is_held(tab)
}

test "a round with no stops earns one star, and leads on even if it can't be saved" {
  set_time_limit(240s)
  tab = start_monday()
  tab.set_storage_full(each(false, true))
  expect tab.is_visible(role(:img, "496 m to the depot"))
  wait(80s)
  expect tab.is_visible(role(:img, "1 of 3 stars"))
  expect figure(tab, "verdict")
    == "You finished with 50 honks and 42 seconds to spare. Keep it to 15 honks for a second star."
  expect figure(tab, "tally") == "9 joined: 2 past, 7 still following"
  expect ["time", "bins", "honks"].map(id => figure(tab, id)) == ["0:42", "9/9", "50"]
  tab.click("On to Tuesday")
  expect tab.is_visible("Start Tuesday's round")
}

test "time runs out on a truck that stays parked, and the held key doesn't dismiss the report" {
  set_time_limit(240s)
  tab = start_monday()
  tab.key_down("space")
  wait(121s)
  tab.key_repeat("space")
  tab.key_up("space")
  expect tab.is_visible("The depot has closed") and tab.is_visible(role(:img, "0 of 3 stars"))
  expect figure(tab, "tally") == "2 joined: 0 past, 2 still following"
  expect tab.texts(css("dialog button")) == ["Menu", "Show me", "Try again"]
  expect tab.stored(:local, "logbook") is none
  tab.click("Try again")
  expect figure(tab, "time") == "2:00" and not is_held(tab)
}

test "three well-placed stops earn three stars, which are still there after a reload" {
  set_time_limit(240s)
  tab = start_monday()
  tab.store(:local, "logbook", `{"scores":{"monday":{"honks":7,"seconds_left":30}}}`)
  for (driving, holding) in [(14500ms, 4s), (23500ms, 7s), (27s, 7s)] {
    wait(driving)
    tab.key_down("space")
    wait(holding)
    tab.key_up("space")
  }

  wait(25s)
  expect tab.is_visible(role(:img, "3 of 3 stars")) and tab.is_visible("Your best yet")
  expect figure(tab, "tally") == "9 joined: 9 past, 0 still following"
  expect tab.texts(css("dialog button")) == ["Menu", "Try again", "On to Tuesday"]
  portrait = css("dialog canvas")
  road = tab.color_at(portrait, 1.0, 0.33 * tab.bounding_box(portrait).height)
  expect (road.r, road.g, road.b) == (0x74, 0x77, 0x7d)
  tab.reload()
  expect figure(tab, "target") == "Three stars for 2 honks or fewer. Your best is 0."
  expect tab.count(css("[aria-label=Monday] .earned")) == 3 and tab.count(css(".earned")) == 3
}

test "a saved best of -7 honks isn't shown, and the next finished round takes its place" {
  set_time_limit(240s)
  tab = open_menu()
  tab.store(:local, "logbook", `{"scores":{"monday":{"honks":-7,"seconds_left":30}}}`)
  expect figure(tab, "target") == "Three stars for 2 honks or fewer."
  expect tab.count(css(".earned")) == 0
  tab.click("Start Monday's round")
  wait(80s)
  expect tab.stored(:local, "logbook") == `{"scores":{"monday":{"honks":50,"seconds_left":42}}}`
}

test "random clicks and keys break nothing, even with a damaged logbook" {
  set_time_limit(240s)
  tab = open_menu()
  tab.store(:local, "logbook", "[nonsense")
  expect figure(tab, "target") == "Three stars for 2 honks or fewer."
  tab.run_random_steps(40)
}

test "Spare runs down to 0 while the button is held, then says Late, and the round goes on" {
  set_time_limit(240s)
  tab = start_day("Thursday")
  expect figure(tab, "spare") == "30"
  tab.key_down("space")
  wait(29s)
  tab.set_frame_rate(40)
  while figure(tab, "spare") != "0" { wait(25ms) }
  expect figure(tab, "time") == "1:22"
  is_late = each(false, true)
  if is_late { wait(50ms) }
  tab.key_up("space")
  tab.set_frame_rate(4)

  wait(40s)
  expect figure(tab, "spare") == (if is_late { "Late" } else { "0" })
    and figure(tab, "verdict") == ""
  wait(44s)
  if is_late {
    expect tab.is_visible("The depot has closed")
  } else {
    expect figure(tab, "verdict").starts_with("You finished with 96 honks and 0 seconds to spare.")
  }
}

test "a car keeps its face until its pass is complete, and Spare allows for the wait" {
  set_time_limit(120s)
  tab = start_monday()
  wait(16s)
  tab.key_down("space")
  wait(1s)
  tab.key_up("space")
  var counts = List<Int>()
  while counts.last() != 0 {
    faces = tab.count(css("#faces svg"))
    expect figure(tab, "spare") == "37" and figure(tab, "past") == "{2 - faces}"
    if counts.last() != faces { counts.push(faces) }
    wait(250ms)
  }

  expect counts == [2, 1, 0]
}

test "a stop just before the first straight lets both commuters past without a honk" {
  set_time_limit(120s)
  tab = start_monday()
  wait(14500ms)
  expect (figure(tab, "following"), figure(tab, "past")) == ("2", "0")
  tab.key_down("space")

  // The first one has pulled out by now, but still counts as following.
  wait(3s)
  expect (figure(tab, "following"), figure(tab, "past")) == ("2", "0")
  wait(4s)
  expect (figure(tab, "following"), figure(tab, "past"), figure(tab, "honks")) == ("0", "2", "0")
}

test "the mirror is green for a tractor with a long view, but not while others overtake it" {
  set_time_limit(240s)
  tab = open_menu()
  tab.click("Friday")
  tab.click("Start Friday's round")
  wait(72750ms)
  expect figure(tab, "mirror").starts_with("Tractor sees") and tab.count(css("#mirror.clear")) == 1
  tab.key_down("space")
  wait(3s)
  expect figure(tab, "mirror") == "Tractor is waiting their turn."
  expect tab.count(css("#mirror.clear")) == 0
}

test "the foreman ignores the player's holding, can be paused, wins three stars and saves nothing" {
  set_time_limit(240s)
  tab = start_day("Wednesday")
  wait(86s)
  tab.click("Show me")
  tab.key_down("space")
  wait(10s)
  expect tab.is_visible("The foreman is driving") and tab.is_visible("The button is up")
  expect not is_held(tab) and figure(tab, "spare") == "34"
  tab.key_up("space")

  // His first stop is from 13.75 seconds to 27.55.
  wait(5500ms)
  tab.press("escape")
  wait(20s)
  tab.click("Carry on")
  expect figure(tab, "time") == "1:43"
  expect is_held(tab) and tab.is_visible("He's holding the button")

  wait(100s)
  expect tab.is_visible("The foreman's round") and tab.is_visible(role(:img, "3 of 3 stars"))
  expect figure(tab, "verdict")
    == "He finished with 0 honks and 4 seconds to spare. His stars aren't saved."
  expect tab.texts(css("dialog :is(button, .badge)")) == ["Menu", "Try again", "On to Thursday"]
  tab.reload()
  tab.click("Wednesday")
  expect figure(tab, "target").ends_with("Your best is 106.") and tab.count(css(".earned")) == 1
}

test "R takes the round back from the foreman, even while he's holding the button" {
  set_time_limit(240s)
  tab = start_day("Wednesday")
  wait(86s)
  tab.click("Show me")
  wait(15s)
  expect is_held(tab)
  tab.press("r")
  expect figure(tab, "time") == "1:58" and not is_held(tab)
  wait(15s)
  expect not is_held(tab) and not tab.is_visible("The foreman is driving")
  tab.key_down("space")
  expect is_held(tab)
}

// Drives Monday to its report, holding Space between each pair of seconds.
fn monday_with_stops(stops: [(Int, Int)]) -> BrowserTab {
  tab = start_monday()
  var now = 0
  for (press, release) in stops {
    wait((press - now) * 1s)
    tab.key_down("space")
    wait((release - press) * 1s)
    tab.key_up("space")
    now = release
  }

  wait_for_report(tab)
  tab
}

test "README.md's three stops on Monday finish with no honks and 21 seconds to spare" {
  set_time_limit(240s)
  tab = monday_with_stops([(15, 19), (42, 49), (76, 83)])
  expect tab.is_visible("Toast of the village")
  expect figure(tab, "verdict") == "You finished with 0 honks and 21 seconds to spare."
  expect figure(tab, "tally") == "9 joined: 9 past, 0 still following"
}

test "two stops on Monday earn two stars, and the report says what a third takes" {
  set_time_limit(240s)
  tab = monday_with_stops([(15, 19), (42, 49)])
  expect tab.is_visible("Only a few grumbles") and tab.is_visible("Show me")
  expect figure(tab, "verdict")
    == "You finished with 11 honks and 29 seconds to spare. Keep it to 2 honks for a third star."
  expect figure(tab, "tally") == "9 joined: 5 past, 4 still following"
}

test "a report with one second to spare says so in the singular" {
  set_time_limit(240s)
  tab = monday_with_stops([(0, 41)])
  expect figure(tab, "verdict").starts_with("You finished with 47 honks and 1 second to spare.")
}

test "Time turns red with 15 seconds to go" {
  set_time_limit(240s)
  tab = start_monday()
  tab.key_down("space")
  wait(104500ms)
  expect figure(tab, "time") == "0:16" and tab.count(css(".hurry #time")) == 0
  wait(1s)
  expect figure(tab, "time") == "0:15" and tab.count(css(".hurry #time")) == 1
}

test "neither a first round nor an equal one is a new best, and R and M do nothing on a report" {
  set_time_limit(240s)
  tab = monday_with_stops([])
  expect tab.is_visible("Quite a parade") and not tab.is_visible("Your best yet")
  shown = tab.screen()
  for key in ["r", "m"] {
    tab.press(key)
    expect tab.screen() == shown and tab.stored(:local, "muted") is none
  }

  tab.click("Try again")
  wait_for_report(tab)
  expect tab.is_visible("Quite a parade") and not tab.is_visible("Your best yet")
  tab.press("escape")
  expect figure(tab, "target") == "Three stars for 2 honks or fewer. Your best is 50."
}

test "a logbook that gives no bests is started afresh, and its old text is kept" {
  set_time_limit(240s)
  (damaged, kept_under) = each(
    ("[nonsense", "logbook.unread"),
    (`{"scorez":{"friday":{"honks":2,"seconds_left":9}}}`, "logbook.replaced"),
  )
  tab = open_menu()
  tab.store(:local, "logbook", damaged)
  tab.reload()
  expect tab.count(css(".earned")) == 0
  tab.click("Start Monday's round")
  wait_for_report(tab)
  expect tab.stored(:local, "logbook") == `{"scores":{"monday":{"honks":50,"seconds_left":42}}}`
  expect tab.stored(:local, kept_under) == damaged
}

test "at one frame a second, the round slows down and skips nothing" {
  set_time_limit(120s)
  tab = open_menu()
  tab.set_frame_rate(1)
  tab.click("Start Monday's round")
  wait(20s)
  expect (figure(tab, "time"), figure(tab, "spare")) == ("1:55", "42")
}
