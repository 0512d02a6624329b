import test_tabs { css }
import ./fixtures { small_meeting }
import ./pages { go_to, open_meeting, seats }

with test_tabs

test "the circle can be gone round by keys, from the first who hasn't spoken" {
  tab = open_meeting(small_meeting())
  tab.click("Ash supports")
  go_to(tab, "Minutes")
  for key in ["g", "a", "s", "s"] { tab.press(key) }
  expect seats(tab)
    == ["Ash $100 left pays $75.01", "Bo $100 left stands aside", "Cy $100 left pays $75"]

  tab.press("o")
  expect tab.value("Their concern") == ""
  tab.press("enter")
  tab.press("s")
  expect tab.is_visible("Resolve Cy's objection")
  tab.press("escape")
  tab.press("ctrl+z")
  expect seats(tab)[2] == "Cy $100 left pays $75"
  tab.press("ctrl+shift+z")
  expect seats(tab)[2] == "Cy $100 left objects"
}

test "a key that opens a dialog isn't typed into it, and keys there aren't shortcuts" {
  tab = open_meeting(small_meeting())
  tab.press("n")
  tab.press("g")
  expect tab.value("What's wanted") == "g"
  tab.press("escape")
  tab.press("?")
  expect tab.count(css("dl.shortcuts dt")) == 5
}
