import test_tabs { css, open_tab, wait }
import ./art/camera { follow }
import ./rules/round { Round }

test "the road is drawn where the lane is" with test_tabs {
  tab = open_tab("/")
  wait(50ms)
  lane = Round(:monday).traffic.lane
  spot = follow(lane, 70.0, 1280.0, 800.0).to_screen(lane.pose(120.0).moved(right: 1.5).at)
  color = tab.color_at(css("#lane"), spot.x, spot.y)
  expect (color.r, color.g, color.b) == (0x7b, 0x7e, 0x84)
}
