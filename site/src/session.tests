import test_tabs { css, open_tab }
import ./fixtures { small_meeting }
import ./pages { click_each, go_to, on_the_floor, open_meeting, seats }

with test_tabs

test "a decision can be undone and redone, and leaves no trace in the minutes" {
  tab = open_meeting(small_meeting())
  expect tab.is_disabled("Undo") and tab.is_disabled("Redo")
  click_each(tab, ["Ash supports", "Bo supports", "Fund for $150.01", "Undo"])
  expect tab.is_visible("Undid “Funded: Canoe, $150.01”.")
  expect seats(tab) == ["Ash $100 left pays $75.01", "Bo $100 left pays $75", "Cy $100 left"]
  go_to(tab, "Minutes")
  expect tab.count(css(".numbered li")) == 0

  tab.click("Redo")
  expect tab.is_visible("Redid “Funded: Canoe, $150.01”.") and tab.count(css(".numbered li")) == 1
  click_each(tab, ["Undo", "Undo"])
  tab.reload()
  expect seats(tab) == ["Ash $100 left supports", "Bo $100 left", "Cy $100 left"]
}

test "a change that's refused, or that changes nothing, isn't a step to undo" {
  tab = open_meeting(small_meeting())
  go_to(tab, "Shares")
  click_each(tab, ["Options for Bo", "Rename", "Save", "Add a member", "Save", "Cancel"])
  expect tab.is_disabled("Undo")
}

test "two tabs share one meeting, and neither can undo the other's work" {
  laptop = open_meeting(small_meeting())
  projector = open_tab("/")
  laptop.click("Ash supports")
  click_each(projector, ["Bo supports", "Fund for $150.01"])
  expect on_the_floor(laptop) == ["Kiln", "$90"] and laptop.is_disabled("Undo")
}

test "an objection to a request that another tab has just funded is refused, and says so" {
  laptop = open_meeting(small_meeting())
  projector = open_tab("/")
  click_each(laptop, ["The rest support", "Cy objects"])
  projector.click("Fund for $150.01")
  laptop.click("Record the objection")
  expect laptop.is_visible("That has changed since it was shown, so nothing was done.")
}
