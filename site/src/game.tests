import test_tabs { css, role, wait }
import ./helpers { figure, is_held, open_menu, start_monday }

with test_tabs

test "the menu starts the chosen day from its beginning" {
  tab = open_menu()
  tab.click("Friday")
  expect figure(tab, "blurb") == "Church Lane. The whole village is late for the wedding."
  tab.click("Start Friday's round")
  expect ["time", "bins", "honks", "past"].map(id => figure(tab, id)) == ["2:15", "0/11", "0", "0"]
  tab.click("Pause")
  tab.click("Menu")
  expect tab.is_focused("Start Friday's round")
  tab.press("space")
  expect figure(tab, "time") == "2:15" and not is_held(tab)
}

test "a round with no stops earns one star, and leads on to the next day" {
  set_time_limit(240s)
  tab = start_monday()
  wait(80s)
  expect tab.is_visible(role(:img, "1 of 3 stars"))
  expect figure(tab, "verdict")
    == "You finished with 50 honks and 42 seconds to spare. Keep it to 15 honks for a second star."
  expect figure(tab, "tally") == "9 joined: 2 past, 7 still following"
  expect ["time", "bins", "honks"].map(id => figure(tab, id)) == ["0:42", "9/9", "50"]
  tab.click("On to Tuesday")
  expect tab.is_visible("Start Tuesday's round")
}

test "time runs out on a truck that stays parked, and the held key doesn't dismiss the report" {
  set_time_limit(240s)
  tab = start_monday()
  tab.key_down("space")
  wait(121s)
  tab.key_repeat("space")
  tab.key_up("space")
  expect tab.is_visible("The depot has closed") and tab.is_visible(role(:img, "0 of 3 stars"))
  expect figure(tab, "tally") == "2 joined: 0 past, 2 still following"
  expect tab.texts(css("dialog button")) == ["Menu", "Try again"]
  tab.click("Try again")
  expect figure(tab, "time") == "2:00" and not is_held(tab)
}
