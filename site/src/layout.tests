// The panels and the cards fit the screen, and leave the truck and the honks clear.
import test_tabs { BoundingBox, BrowserTab, css, wait }
import ./art/camera { follow }
import ./art/effects { shout_spot }
import ./art/figures { lagging, truck_pose }
import ./helpers {
  can_wave, color_name, figure, is_held, open_menu, past_and_following, screens, start_day,
  start_lane, start_monday, stop_after, wait_for_report,
}
import ./rules/fixtures { stopped_after }
import ./rules/round { Round }
import ./rules/units { second }
import ./rules/week { Day }

with test_tabs

const phones = [(360, 640), (740, 360), (640, 360), (320, 568), (568, 320)]

fn screen_box(width: Int, height: Int) -> BoundingBox {
  BoundingBox { x: 0.0, y: 0.0, width: F64(width), height: F64(height) }
}

fn is_inside(box: BoundingBox, frame: BoundingBox, margin: F64 = 0.0) -> Bool {
  frame.x + margin <= box.x <= frame.x + frame.width - margin - box.width
    and frame.y + margin <= box.y <= frame.y + frame.height - margin - box.height
}

// A card hides whatever overflows it, so it's not enough for its parts to be on the screen. The
// margin is for the card's border, and a button's shadow and focus ring.
fn expect_card_fits(tab: BrowserTab, card: Str, screen: BoundingBox) {
  frame = tab.bounding_box(css(card))
  parts = tab.bounding_boxes(css("{card} :is(h1, h2, p, canvas, button)"))
  expect is_inside(frame, screen) and parts.size >= 5
  for part in parts { expect is_inside(part, frame, margin: 7.0) }
}

test "the controls fit a phone, either way up" {
  set_time_limit(240s)
  (width, height) = each(phones)
  screen = screen_box(width, height)
  tab = open_menu()
  tab.resize(width, height)
  expect_card_fits(tab, "section", screen)

  tab.click("Start Monday's round")
  boxes = tab.bounding_boxes(css(".board, .tools, #wave, #mirror, #hold"))
  expect boxes.size == 5
  for index, box in boxes {
    expect is_inside(box, screen) and not boxes[..index].any(other => other.overlaps(box))
  }

  tab.click("Pause")
  wait(1s)
  expect_card_fits(tab, "dialog", screen)
}

test "the scoreboard doesn't cover Wednesday's name on a phone that's on its side" {
  tab = open_menu()
  tab.click("Wednesday")
  tab.click("Start Wednesday's round")
  tab.resize(667, 375)
  expect not tab.bounding_box(css("hgroup")).overlaps(tab.bounding_box(css(".board")))
}

fn expect_panels_fit(tab: BrowserTab, width: Int, height: Int) {
  tab.resize(width, height)
  expect not tab.overflows_horizontally(css(".board"))
  boxes = tab.bounding_boxes(css(".panel, #hold"))
  for index, box in boxes {
    expect is_inside(box, screen_box(width, height))
    expect not boxes[..index].any(other => other.overlaps(box))
  }
}

test "no panel covers another or leaves the screen, on any day and at any width" {
  set_time_limit(240s)
  day = each(Day.all)
  tab = open_menu()
  tab.click(day.label)
  tab.click("Start {day.label}'s round")

  // The figures are at their widest once the last bin has been emptied.
  bins = day.route().bins.size
  while figure(tab, "bins") != "{bins}/{bins}" { wait(1s) }
  for width in 321..1000 by 40 {
    for height in [320, 500] { expect_panels_fit(tab, width, height) }
  }
}

test "Thursday's ten faces and Spare can be read on the smallest phone, either way up" {
  set_time_limit(240s)
  tab = start_day("Thursday")
  wait(66s)
  expect tab.count(css("#faces [aria-label$='out of patience']")) == 9
  expect tab.name_of(css("#faces svg:last-child")) == "Tractor, 70% patience"
  for (width, height) in [(320, 568), (568, 320)] {
    expect_panels_fit(tab, width, height)
    parts = tab.bounding_boxes(css("#spare, #faces svg"))
    expect parts.size == 11
    for index, part in parts {
      expect is_inside(part, tab.bounding_box(css(".board")))
        and min(part.width, part.height) > 17.0
      expect not parts[..index].any(other => other.overlaps(part))
    }
  }
}

test "wherever a car is, its honk shows on the screen and no panel covers it" {
  set_time_limit(240s)
  tab = start_monday()
  wait(5s)
  lane = Round(:friday).traffic.lane
  for (width, height) in phones[..] + [(361, 360), (768, 1024), (1280, 800), (1920, 950)] {
    tab.resize(width, height)
    panels = tab.bounding_boxes(css(".panel, #hold"))
    for truck in 70..700 by 15 {
      camera = follow(lane, F64(truck), F64(width), F64(height))
      for behind in 10..200 by 10 {
        at = shout_spot(camera, lane.pose(F64(truck - behind)))
        word = BoundingBox { x: at.x - 25.0, y: at.y - 8.0, width: 50.0, height: 16.0 }
        expect is_inside(word, screen_box(width, height))
        expect not panels.any(panel => panel.overlaps(word))
      }
    }
  }
}

test "the menu fits a phone on every day, with a best to show" {
  set_time_limit(240s)
  tab = open_menu()
  bests = Day.all.map(day => "\"{day.name}\":" + `{"honks":100,"seconds_left":9}`)
  tab.store(:local, "logbook", `{"scores":{` + bests.join(",") + `}}`)
  for day in Day.all {
    tab.click(day.label)
    expect figure(tab, "target").ends_with("Your best is 100.")
    for (width, height) in phones {
      tab.resize(width, height)
      expect_card_fits(tab, "section", screen_box(width, height))
    }
  }
}

test "a report with a new best and four buttons fits a phone" {
  set_time_limit(240s)
  tab = start_monday()
  tab.store(:local, "logbook", `{"scores":{"monday":{"honks":100,"seconds_left":9}}}`)
  wait(80s)
  expect tab.is_visible("Your best yet")
  for (width, height) in phones {
    tab.resize(width, height)
    expect_card_fits(tab, "dialog", screen_box(width, height))
  }
}

test "the weekend's card fits phones and laptops, with its longest words or a mistyped number" {
  set_time_limit(240s)
  tab = open_menu()
  tab.store(:local, "logbook", `{"scores":{"lane-734":{"honks":100,"seconds_left":9}}}`)
  tab.click("Weekend")
  for typed in ["734", "abc"] {
    tab.type("Lane", typed)
    for (width, height) in phones[..] + [(320, 640), (1280, 620), (1280, 700), (1280, 770)] {
      tab.resize(width, height)
      expect_card_fits(tab, "section", screen_box(width, height))
      expect not tab.overflows_horizontally(css(".picker"))
    }
  }
}

test "the busiest lane, its report and the foreman's drive fit a phone" {
  set_time_limit(10m)
  tab = open_menu()
  tab.store(:local, "logbook", `{"scores":{"lane-757":{"honks":900,"seconds_left":9}}}`)
  start_lane(tab, 757)
  for button in ["Show me", "Menu"] {
    while figure(tab, "bins") != "12/12" { wait(1s) }
    for (width, height) in phones[..] + [(401, 700), (641, 360), (801, 600)] {
      expect_panels_fit(tab, width, height)
      expect figure(tab, "following") == "0"
        or tab.bounding_boxes(css("#faces svg")).all(face => face.width > 17.0)
    }

    wait_for_report(tab)
    expect figure(tab, "tally").starts_with("16 joined")
    for (width, height) in phones {
      tab.resize(width, height)
      expect_card_fits(tab, "dialog", screen_box(width, height))
    }

    tab.click(button)
  }
}

test "on the smallest phone, a second finger waves while the first keeps holding" {
  set_time_limit(240s)
  (width, height) = each((320, 568), (568, 320))
  tab = start_monday()
  wait(10s)
  tab.resize(width, height)
  tab.finger_down(css("#hold"), 100.0, 20.0)
  wait(10s)
  expect can_wave(tab) and figure(tab, "spare") == "32"
  expect_panels_fit(tab, width, height)
  button = tab.bounding_box("Wave on")
  expect min(button.width, button.height) >= 44.0

  tab.finger_down("Wave on", 20.0, 20.0, finger: 2)
  tab.finger_up(finger: 2)
  expect is_held(tab)
  wait(5s)
  expect past_and_following(tab) == ("2", "0") and is_held(tab) and not can_wave(tab)
  expect (figure(tab, "honks"), figure(tab, "spare")) == ("0", "27")
  expect_panels_fit(tab, width, height)
  expect tab.bounding_box("Wave on") == button
}

test "a long line in the mirror leaves room for the wave's button, and for a honk" {
  set_time_limit(240s)
  tab = start_day("Thursday")
  stop_after(tab, 8s)
  expect figure(tab, "mirror") == "Delivery van sees 53 m and wants 63 m."
  lane = Round(:thursday).traffic.lane
  for (width, height) in phones[..] + [(479, 320), (480, 320), (520, 320), (1280, 800)] {
    expect_panels_fit(tab, width, height)
    expect not tab.overflows_horizontally("Wave on")
    camera = follow(lane, 100.0, F64(width), F64(height))
    lowest = [0.0, 700.0].map(meters => shout_spot(camera, lane.pose(meters)).y).max()
      else panic("two spots")
    expect lowest + 8.0 < tab.bounding_box(css("#mirror")).y
  }
}

test "on a small phone on its side, the scoreboard doesn't hide the truck at the top of a bend" {
  set_time_limit(240s)
  (number, driving, holding) = each((111, 160, 0), (9, 450, 0), (236, 500, 0), (111, 160, 100))
  tab = open_menu()
  tab.resize(568, 320)
  start_lane(tab, number)
  wait(driving * 1s / second)
  if holding > 0 { tab.key_down("space") }
  wait(holding * 1s / second)

  traffic = stopped_after(:weekend(number), driving, holding: holding).traffic
  camera = follow(traffic.lane, lagging(traffic.truck.nose, traffic.truck.speed, 1.0), 568.0, 320.0)
  truck = truck_pose(traffic, 1.0)
  roof = camera.to_screen(truck.moved(forward: -1.45).at)
  expect color_name(tab.color_at(css("#lane"), roof.x, roof.y)) == "orange"

  half = 4.0 * camera.scale
  middle = camera.to_screen(truck.at)
  box = BoundingBox {
    x: middle.x - half,
    y: middle.y - half,
    width: 2.0 * half,
    height: 2.0 * half,
  }

  expect is_inside(box, screen_box(568, 320))
  expect not tab.bounding_boxes(css(".panel, #hold")).any(panel => panel.overlaps(box))
}

test "with 16 faces showing, the panels keep to the room that the camera's tests leave for them" {
  set_time_limit(5m)
  tab = open_menu()
  start_lane(tab, 7)
  while figure(tab, "following") != "16" { wait(1s) }
  for screen in screens {
    tab.resize(screen.width, screen.height)
    for box in tab.bounding_boxes(css(".panel, #hold")) {
      expect box.y + box.height <= F64(screen.top) or box.y >= F64(screen.height - screen.bottom)
    }
  }
}
