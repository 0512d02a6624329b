import test_tabs { css }
import ./fixtures { small_meeting }
import ./pages { click_each, go_to, open_meeting, raise_objection }

with test_tabs

test "the minutes follow the meeting, and can be copied and downloaded" {
  tab = open_meeting(small_meeting())
  click_each(tab, ["Ash supports", "Cy supports", "Fund for $150.01"])
  raise_objection(tab, "Bo", "Smoke")
  tab.click("Hold for discussion")
  go_to(tab, "Minutes")
  expect tab.texts(css(".numbered p")) == [
    "Funded: Canoe, $150.01", "Supported by Ash and Cy.", "Paid: Ash $75.01 and Cy $75.",
    "Held: Kiln, $90", "Bo objects: Smoke.",
  ]
  expect tab.texts(css("section:last-child p")) == [
    "Ash: $24.99", "Savings $0, share $100, paid $75.01.",
    "Bo: $100", "Savings $0, share $100, paid $0.",
    "Cy: $25", "Savings $0, share $100, paid $75.",
  ]

  click_each(tab, ["Copy", "Download"])
  expect (tab.copied() else "").starts_with(
    "Elm Farm: minutes of the surplus meeting\nJanuary 8, 2027\n"
  )
  expect tab.downloads() is [file]
    and file.name == "minutes-2027-01-08.txt"
    and file.text() == tab.copied()
}

test "before anything is decided, the minutes have no empty sections" {
  tab = open_meeting(small_meeting())
  go_to(tab, "Minutes")
  expect tab.texts(css("article h3")) == ["Still in the queue", "What each member has left"]
}
