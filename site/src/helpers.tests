import test_tabs { BrowserTab, TestColor, css, open_blank_tab, wait }

// A small window and few frames keep the tests quick.
pub fn open_menu() -> BrowserTab {
  tab = open_blank_tab()
  tab.resize(480, 360)
  tab.set_frame_rate(4)
  tab.visit("/")
  tab
}

pub fn start_monday() -> BrowserTab {
  tab = open_menu()
  tab.click("Start Monday's round")
  tab
}

pub fn start_monday_on_phone(width: Int, height: Int) -> BrowserTab {
  tab = open_blank_tab()
  tab.add_touch_screen()
  tab.resize(width, height)
  tab.set_frame_rate(4)
  tab.visit("/")
  tab.tap("Start Monday's round")
  tab
}

pub fn start_day(day: Str) -> BrowserTab {
  tab = open_menu()
  tab.click(day)
  tab.click("Start {day}'s round")
  tab
}

pub fn start_lane(tab: BrowserTab, number: Int) {
  tab.click("Weekend")
  tab.type("Lane", "{number}")
  tab.click("Start lane {number}")
}

pub fn wait_for_report(tab: BrowserTab) {
  while tab.count(css("#verdict")) == 0 { wait(5s) }
}

pub fn figure(tab: BrowserTab, id: Str) -> Text { tab.texts(css("#{id}")).join("|") }

// Drives for this long, and then holds Space, which is still down ten seconds later.
pub fn stop_after(tab: BrowserTab, driving: Duration) {
  wait(driving)
  tab.key_down("space")
  wait(10s)
}

pub fn past_and_following(tab: BrowserTab) -> (Text, Text) {
  (figure(tab, "past"), figure(tab, "following"))
}

pub fn can_wave(tab: BrowserTab) -> Bool { tab.attribute("Wave on", "aria-disabled") == "false" }

pub fn is_held(tab: BrowserTab) -> Bool { tab.attribute(css("#hold"), "aria-pressed") == "true" }

pub fn color_name(color: TestColor) -> Str {
  (red, green, blue) = (color.r, color.g, color.b)
  if (red - blue).abs() < 15 and 105 < green < 135 { return "tarmac" }
  if green > red + 60 and green > 170 { return "green" }
  if red > green + 80 and green > blue + 40 { return "orange" }
  if red > blue + 65 and blue < 130 { return "amber" }
  if red > 205 and 140 < blue < 175 { "gravel" } else { "something else" }
}

// What a player presses with. Fingers are numbered from 1.
pub type Means = finger(Int) | mouse | enter

// Begins a press at this spot of the target. Enter is down for long enough to repeat.
pub fn press_down(tab: BrowserTab, means: Means, target: Str, x: F64 = 20.0, y: F64 = 20.0) {
  match means {
    :finger(number) => tab.finger_down(target, x, y, finger: number)
    :mouse => {
      tab.point_at(target, x, y)
      tab.pointer_down()
    }
    :enter => {
      tab.focus(target)
      tab.key_down("enter")
      tab.key_repeat("enter")
    }
  }
}

pub fn lift(tab: BrowserTab, means: Means) {
  match means {
    :finger(number) => tab.finger_up(finger: number)
    :mouse => tab.pointer_up()
    :enter => tab.key_up("enter")
  }
}

pub fn press_button(tab: BrowserTab, means: Means, label: Str) {
  press_down(tab, means, label)
  lift(tab, means)
}

// Presses whatever is at this spot of the screen. All that's outside a card belongs to the card.
pub fn press_screen(tab: BrowserTab, pointer: Means, x: F64, y: F64) {
  target = css(if tab.count(css("dialog")) > 0 { "dialog" } else { "main" })
  box = tab.bounding_box(target)
  press_down(tab, pointer, target, x: x - box.x, y: y - box.y)
}

// A screen's size, and how many pixels the panels cover from its top and from its bottom.
pub data Screen { width: Int, height: Int, top: Int, bottom: Int }

// The panels were measured in Chromium with a 20 px font, 16 faces and the mirror's longest line.
// These check art/panels.stet, so measure them again if a panel changes, and don't copy them from
// it.
pub const screens: List<Screen> = [
  Screen { width: 568, height: 320, top: 113, bottom: 99 },
  Screen { width: 320, height: 568, top: 128, bottom: 132 },
  Screen { width: 640, height: 360, top: 116, bottom: 59 },
  Screen { width: 740, height: 360, top: 110, bottom: 59 },
  Screen { width: 360, height: 640, top: 130, bottom: 132 },
  Screen { width: 844, height: 340, top: 115, bottom: 59 },
  Screen { width: 390, height: 844, top: 131, bottom: 132 },
  Screen { width: 1200, height: 480, top: 116, bottom: 59 },
  Screen { width: 641, height: 481, top: 134, bottom: 132 },
  Screen { width: 1280, height: 500, top: 135, bottom: 132 },
  Screen { width: 768, height: 1024, top: 120, bottom: 136 },
  Screen { width: 1920, height: 1080, top: 143, bottom: 140 },
]
