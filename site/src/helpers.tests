import test_tabs { BrowserTab, css, open_tab }

// Opens the page and starts Monday's round. A small window and few frames keep the tests quick.
pub fn start_monday() -> BrowserTab {
  tab = open_tab("/")
  tab.resize(480, 360)
  tab.set_frame_rate(4)
  tab
}

pub fn figure(tab: BrowserTab, id: Str) -> Text { tab.texts(css("#{id}")).join("|") }

pub fn is_held(tab: BrowserTab) -> Bool { tab.attribute(css("#hold"), "aria-pressed") == "true" }
