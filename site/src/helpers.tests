import test_tabs { BrowserTab, css, open_blank_tab, wait }

// A small window and few frames keep the tests quick.
pub fn open_menu() -> BrowserTab {
  tab = open_blank_tab()
  tab.resize(480, 360)
  tab.set_frame_rate(4)
  tab.visit("/")
  tab
}

pub fn start_monday() -> BrowserTab {
  tab = open_menu()
  tab.click("Start Monday's round")
  tab
}

pub fn start_monday_on_phone(width: Int, height: Int) -> BrowserTab {
  tab = open_blank_tab()
  tab.add_touch_screen()
  tab.resize(width, height)
  tab.set_frame_rate(4)
  tab.visit("/")
  tab.tap("Start Monday's round")
  tab
}

pub fn start_day(day: Str) -> BrowserTab {
  tab = open_menu()
  tab.click(day)
  tab.click("Start {day}'s round")
  tab
}

pub fn start_lane(tab: BrowserTab, number: Int) {
  tab.click("Weekend")
  tab.type("Lane", "{number}")
  tab.click("Start lane {number}")
}

pub fn wait_for_report(tab: BrowserTab) {
  while tab.count(css("#verdict")) == 0 { wait(5s) }
}

pub fn figure(tab: BrowserTab, id: Str) -> Text { tab.texts(css("#{id}")).join("|") }

// Drives for this long, and then holds Space, which is still down ten seconds later.
pub fn stop_after(tab: BrowserTab, driving: Duration) {
  wait(driving)
  tab.key_down("space")
  wait(10s)
}

pub fn past_and_following(tab: BrowserTab) -> (Text, Text) {
  (figure(tab, "past"), figure(tab, "following"))
}

pub fn can_wave(tab: BrowserTab) -> Bool { tab.attribute("Wave on", "aria-disabled") == "false" }

pub fn is_held(tab: BrowserTab) -> Bool { tab.attribute(css("#hold"), "aria-pressed") == "true" }
