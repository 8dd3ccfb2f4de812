// What the canvas shows, read back from its pixels.
import test_tabs { BrowserTab, TestColor, css, wait }
import ./art/camera { follow }
import ./helpers { color_name, figure, open_menu, start_monday }
import ./rules/round { Round }

with test_tabs

// The color of a place on Monday's lane, when the truck's nose is `truck` meters along it.
fn color_at(tab: BrowserTab, truck: F64, meters: F64, right: F64) -> TestColor {
  lane = Round(:monday).traffic.lane
  box = tab.bounding_box(css("#lane"))
  spot =
    follow(lane, truck, box.width, box.height).to_screen(lane.pose(meters).moved(right: right).at)
  tab.color_at(css("#lane"), spot.x, spot.y)
}

test "in a blind spot, the beam is amber and ends where the mirror says that it does" {
  set_time_limit(120s)
  tab = start_monday()
  tab.key_down("space")
  wait(8s)
  expect figure(tab, "mirror") == "Commuter sees 36 m and wants 56 m."
  (width, height) = each((1280, 800), (600, 1200))
  tab.resize(width, height)
  wait(250ms)

  // The driver's nose is at 60.5 m.
  expect color_name(color_at(tab, 70.0, 95.0, -1.5)) == "amber"
  expect color_name(color_at(tab, 70.0, 99.0, -1.5)) == "tarmac"
  expect color_name(color_at(tab, 70.0, 65.0, 3.5)) == "orange"
  expect color_name(color_at(tab, 70.0, 65.0, 1.0)) == "tarmac"
  expect color_name(color_at(tab, 70.0, 100.0, 4.1)) == "gravel"

  // The first commuter's face is calm, since the truck has been parked all along.
  expect color_name(color_at(tab, 70.0, 58.4, 4.16)) == "green"
  if width > height {
    expect color_name(color_at(tab, 70.0, 154.5, 3.9)) == "green"
  }
}

test "a bin waits, full, at the first gate" {
  tab = start_monday()
  tab.key_down("space")
  tab.resize(1280, 800)
  wait(250ms)
  expect color_at(tab, 70.0, 88.17, 5.55) == TestColor { r: 0xf1, g: 0xf3, b: 0xec, a: 255 }
}

// The colors at 48 spots that are spread over the picture.
fn sample_picture(tab: BrowserTab) -> List<TestColor> {
  List.filled_by(48, i => tab.color_at(css("#lane"), F64(30 + i % 8 * 60), F64(30 + i / 8 * 60)))
}

test "reduced motion stills the picture behind the menu, but not a round" {
  set_time_limit(120s)
  is_reduced = each(false, true)
  tab = open_menu()
  tab.set_reduced_motion(is_reduced)
  wait(1s)
  before = sample_picture(tab)
  wait(5s)
  expect (sample_picture(tab) == before) == is_reduced
  tab.click("Start Monday's round")
  wait(6s)
  expect (figure(tab, "time"), figure(tab, "bins")) == ("1:54", "1/9")
}
