import test_tabs { BrowserTab, css, role }
import ../helpers { figure, open_menu, start_day, start_lane, wait_for_report }

with test_tabs

fn stars_of(tab: BrowserTab, day: Str) -> Int { tab.count(css("[aria-label={day}] .earned")) }

fn stars_of_lane(tab: BrowserTab, number: Int) -> Int {
  tab.click("Weekend")
  tab.type("Lane", "{number}")
  tab.count(css(".picker .earned"))
}

test "Weekend offers lane 1, and lane 2 once that has a star" {
  set_time_limit(240s)
  tab = open_menu()
  tab.click("Weekend")
  expect figure(tab, "blurb") == "Badger Hollow. Expect heavy oncoming traffic."
  expect figure(tab, "target") == "Three stars for 7 honks or fewer."
  tab.click("Start lane 1")
  wait_for_report(tab)
  expect tab.is_visible(role(:img, "1 of 3 stars"))
  expect tab.texts(css("dialog button")) == ["Menu", "Show me", "Try again", "On to lane 2"]
  tab.click("On to lane 2")
  expect tab.value("Lane") == "2" and tab.is_focused("Start lane 2")

  tab.reload()
  tab.click("Weekend")
  expect tab.value("Lane") == "2" and tab.count(css(".earned")) == 0
  expect stars_of_lane(tab, 1) == 1 and stars_of(tab, "Monday") == 0
}

test "anything but a lane's number gets the range, and starts nothing" {
  set_time_limit(120s)
  tab = open_menu()
  tab.click("Weekend")
  for typed in ["0", "1000", "-3", "2.5", "abc", ""] {
    tab.type("Lane", typed)
    tab.press_in("Lane", "enter")
    expect figure(tab, "blurb") == "Type a whole number from 1 to 999."
    expect tab.is_disabled("Start") and figure(tab, "time") == ""
  }

  tab.click("Monday")
  expect tab.is_enabled("Start Monday's round")
  tab.click("Weekend")
  tab.type("Lane", "38")
  tab.press_in("Lane", "enter")
  expect figure(tab, "time") == "1:47" and tab.attribute(css("#hold"), "aria-pressed") == "false"
}

test "a surprise is always some other lane" {
  set_time_limit(120s)
  tab = open_menu()
  tab.click("Weekend")
  tab.type("Lane", "abc")
  tab.click("Surprise me")
  expect tab.value("Lane") != "1" and tab.is_enabled("Start lane {tab.value("Lane")}")
  for number in [1, 500, 999] {
    picks = Set.of(List.filled_by(20_000, _ => any_lane_but(number)))
    expect picks.size == 998 and not picks.has(number)
  }
}

test "Friday leads to the weekend, and lane 37 is the same whatever was played before it" {
  set_time_limit(10m)
  tab = start_day("Friday")
  wait_for_report(tab)
  tab.click("On to the weekend")
  expect tab.is_visible("Start lane 1")

  var reports = List<Text>()
  for number in [38, 37, 37] {
    start_lane(tab, number)
    wait_for_report(tab)
    reports.push(tab.texts(css("#verdict, #tally")).join(" "))
    if number == 38 { tab.click("Menu") } else { tab.reload() }
  }

  expect reports[0] != reports[1] and reports[1] == reports[2]
}

test "lane 999 leads nowhere, and the foreman can show how it's done" {
  set_time_limit(240s)
  tab = open_menu()
  start_lane(tab, 999)
  wait_for_report(tab)
  expect tab.texts(css("dialog button")) == ["Menu", "Show me", "Try again"]
  tab.click("Show me")
  wait_for_report(tab)
  expect tab.is_visible("The foreman's round") and tab.is_visible(role(:img, "3 of 3 stars"))
  tab.click("Menu")
  expect tab.value("Lane") == "999" and tab.count(css(".earned")) == 1
}

test "bests from before the weekend survive, and a damaged one costs no other" {
  set_time_limit(240s)
  tab = open_menu()
  tab.store(
    :local,
    "logbook",
    `{"scores":{"monday":{"honks":2,"seconds_left":9},"friday":{"honks":12,"seconds_left":9}}}`,
  )
  expect (stars_of(tab, "Monday"), stars_of(tab, "Friday"), stars_of_lane(tab, 5)) == (3, 2, 0)
  tab.click("Start lane 5")
  wait_for_report(tab)
  tab.reload()
  expect (stars_of(tab, "Monday"), stars_of(tab, "Friday"), stars_of_lane(tab, 5)) == (3, 2, 1)

  saved = tab.stored(:local, "logbook") else panic("nothing was saved")
  tab.store(:local, "logbook", saved.replace(`"honks":12,`, `"honks":"many",`))
  tab.reload()
  expect (stars_of(tab, "Monday"), stars_of(tab, "Friday"), stars_of_lane(tab, 5)) == (3, 0, 1)
}
