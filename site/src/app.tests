import test_tabs { BoundingBox, BrowserTab, TestColor, css, wait }
import ./art/camera { follow }
import ./helpers { figure, open_menu, start_monday }
import ./rules/round { Round }

with test_tabs

// The color of a place on Monday's lane, when the truck's nose is `truck` meters along it.
fn color_at(tab: BrowserTab, truck: F64, meters: F64, right: F64) -> TestColor {
  lane = Round(:monday).traffic.lane
  box = tab.bounding_box(css("#lane"))
  spot =
    follow(lane, truck, box.width, box.height).to_screen(lane.pose(meters).moved(right: right).at)
  tab.color_at(css("#lane"), spot.x, spot.y)
}

fn name_of(color: TestColor) -> Str {
  (red, green, blue) = (color.r, color.g, color.b)
  if (red - blue).abs() < 15 and 105 < green < 135 { return "tarmac" }
  if green > red + 60 and green > 170 { return "green" }
  if red > green + 80 and green > blue + 40 { return "orange" }
  if red > blue + 65 and blue < 130 { return "amber" }
  if red > 205 and 140 < blue < 175 { "gravel" } else { "something else" }
}

test "in a blind spot, the beam is amber and ends where the mirror says that it does" {
  set_time_limit(120s)
  tab = start_monday()
  tab.key_down("space")
  wait(8s)
  expect figure(tab, "mirror") == "Commuter sees 36 m and wants 56 m."
  (width, height) = each((1280, 800), (600, 1200))
  tab.resize(width, height)
  wait(250ms)

  // The driver's nose is at 60.5 m.
  expect name_of(color_at(tab, 70.0, 95.0, -1.5)) == "amber"
  expect name_of(color_at(tab, 70.0, 99.0, -1.5)) == "tarmac"
  expect name_of(color_at(tab, 70.0, 65.0, 3.5)) == "orange"
  expect name_of(color_at(tab, 70.0, 65.0, 1.0)) == "tarmac"
  expect name_of(color_at(tab, 70.0, 100.0, 4.1)) == "gravel"

  // The first commuter's face is calm, since the truck has been parked all along.
  expect name_of(color_at(tab, 70.0, 58.4, 4.16)) == "green"
  if width > height { expect name_of(color_at(tab, 70.0, 154.5, 3.9)) == "green" }
}

test "a stop just before the first straight lets both commuters past without a honk" {
  set_time_limit(120s)
  tab = start_monday()
  wait(14500ms)
  expect (figure(tab, "following"), figure(tab, "past")) == ("2", "0")
  tab.key_down("space")

  // The first one has pulled out by now, but still counts as following.
  wait(3s)
  expect (figure(tab, "following"), figure(tab, "past")) == ("2", "0")
  wait(4s)
  expect (figure(tab, "following"), figure(tab, "past"), figure(tab, "honks")) == ("0", "2", "0")
}

test "a bin waits, full, at the first gate" {
  tab = start_monday()
  tab.key_down("space")
  tab.resize(1280, 800)
  wait(250ms)
  expect color_at(tab, 70.0, 88.17, 5.55) == TestColor { r: 0xf1, g: 0xf3, b: 0xec, a: 255 }
}

test "the controls fit a phone, either way up" {
  (width, height) = each((360, 640), (740, 360))
  tab = open_menu()
  tab.resize(width, height)
  var boxes: List<BoundingBox> = [
    tab.bounding_box("Start Monday's round"),
    tab.bounding_box(css("h1")),
  ]
  tab.click("Start Monday's round")
  boxes += tab.bounding_boxes(css(".board, .tools, #mirror, #hold"))
  for box in boxes {
    expect 0.0 <= box.x <= F64(width) - box.width and 0.0 <= box.y <= F64(height) - box.height
  }
}
