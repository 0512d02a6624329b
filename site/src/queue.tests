import test_tabs { css }
import ./fixtures { bo, january, small_meeting }
import ./meeting { Meeting }
import ./pages {
  click_each, listed_under, on_the_floor, open_meeting, problem, raise_objection, seats,
}

with test_tabs

test "each request is listed where it stands, and the surplus follows the purchases" {
  tab = open_meeting(small_meeting())
  expect listed_under(tab, "Up next") == ["Kiln", "$90", "Sauna", "$400"]
  expect tab.attribute(css(".meter div"), "style") == "width: 100%;"
  click_each(tab, ["The rest support", "Fund for $150.01"])
  raise_objection(tab, "Bo", "")
  click_each(tab, ["Hold for discussion", "Set aside"])

  expect listed_under(tab, "Held by an objection") == ["Kiln", "$90"]
  expect listed_under(tab, "Set aside") == ["Sauna", "$400"]
  expect tab.is_visible("That's the whole queue") and tab.is_visible("Nothing else is waiting.")
  expect tab.texts(css(".surplus p")) == ["$150.01 unspent of $300.02", "3 equal shares of $100"]
  expect tab.attribute(css(".meter div"), "style") == "width: 50%;"
  tab.click("Read the minutes")
  expect tab.is_visible("Set aside: Sauna, $400")
}

test "a request can jump the queue, and the one that it displaces keeps its taps" {
  tab = open_meeting(small_meeting())
  click_each(tab, ["Ash supports", "Options for Sauna", "Take it up now"])
  expect on_the_floor(tab) == ["Sauna", "$400"] and seats(tab)[0] == "Ash $100 left"

  click_each(tab, ["Options for Sauna", "Put at the end of the queue"])
  expect seats(tab)[0] == "Ash $100 left supports"
  click_each(tab, ["Options for Kiln", "Drop the request"])
  expect listed_under(tab, "Up next") == ["Sauna", "$400"]
}

test "the queue can be reordered by its handles, without disturbing the floor" {
  tab = open_meeting(small_meeting())
  tab.focus(css(".waiting li:last-child > button"))
  for key in ["space", "up", "space"] { tab.press(key) }
  expect listed_under(tab, "Up next") == ["Sauna", "$400", "Kiln", "$90"]
  expect on_the_floor(tab)[0] == "Canoe"
}

test "a half-filled request says what's missing, and keeps what was typed" {
  tab = open_meeting(small_meeting())
  click_each(tab, ["Add a request", "Add to the queue"])
  expect problem(tab) == ["Say what the request is."]

  tab.type("What's wanted", "Banjo")
  for (field, typed, expected) in [
    (
      "Cost",
      "12,50",
      "Write the cost of the request in dollars, such as 250 or 1,199.99, up to $1,000,000,000.",
    ),
    ("Cost", "0", "The cost of the request has to be more than nothing."),
  ] {
    tab.type(field, typed)
    tab.click("Add to the queue")
    expect problem(tab) == [expected]
  }

  tab.type("Cost", "$1,250.5")
  tab.type("Its cost", "2000")
  tab.click("Add to the queue")
  expect problem(tab) == ["Say what the cheaper version is."]
  tab.type("A cheaper version (optional)", "Ukulele")
  tab.click("Add to the queue")
  expect problem(tab) == ["A cheaper version has to cost less than the full one."]

  tab.type("Its cost", "60")
  tab.click("Add to the queue")
  expect listed_under(tab, "Up next") == ["Kiln", "$90", "Sauna", "$400", "Banjo", "$1,250.50"]
}

test "raising the price of a request asks its supporters again" {
  tab = open_meeting(small_meeting())
  click_each(tab, ["Ash supports", "Bo stands aside", "Options for Canoe", "Edit the request"])
  expect tab.value("Cost") == "150.01"
  tab.type("Cost", "160")
  tab.click("Save")
  expect on_the_floor(tab) == ["Canoe", "$160"]
  expect seats(tab) == ["Ash $100 left", "Bo $100 left stands aside", "Cy $100 left"]
}

test "a request's proposer and details are shown on the floor" {
  tab = open_meeting(small_meeting())
  click_each(tab, ["Options for Canoe", "Edit the request"])
  tab.type("Who's asking (optional)", "b")
  tab.click(css("[role=option]", text: "Bo"))
  tab.type("Details (optional)", "For the river")
  tab.click("Save")
  expect tab.texts(css(".floor .eyebrow, .floor .note"))
    == ["On the floor · from Bo", "For the river"]
}

test "of the edits that don't raise the price, only a new title asks the supporters again" {
  tab = open_meeting(small_meeting())
  click_each(tab, ["Ash supports", "Bo supports", "Cy stands aside"])
  click_each(tab, ["Options for Canoe", "Edit the request"])
  tab.type("Details (optional)", "For the river")
  tab.click("Save")
  expect seats(tab)
    == ["Ash $100 left pays $75.01", "Bo $100 left pays $75", "Cy $100 left stands aside"]

  as_they_were: List<Text> = [
    "Ash $100 left pays $70",
    "Bo $100 left pays $70",
    "Cy $100 left stands aside",
  ]
  click_each(tab, ["Options for Canoe", "Edit the request"])
  tab.type("Cost", "140")
  tab.click("Save")
  expect seats(tab) == as_they_were

  click_each(tab, ["Options for Canoe", "Edit the request"])
  tab.type("A cheaper version (optional)", "Raft")
  tab.type("Its cost", "50")
  tab.click("Save")
  expect seats(tab) == as_they_were

  click_each(tab, ["Options for Canoe", "Edit the request"])
  expect tab.has_text(css("dialog"), "If the title changes, even to mend a typo,")
  tab.type("What's wanted", "Television")
  tab.click("Save")
  expect on_the_floor(tab) == ["Television", "$140"]
  expect seats(tab) == ["Ash $100 left", "Bo $100 left", "Cy $100 left stands aside"]
}

test "a meeting that has only removed a member still asks for its first request" {
  var meeting = Meeting("Elm Farm", january(8), 30_000, ["Ash", "Bo"])
  meeting.remove_member(bo)
  expect open_meeting(meeting).is_visible("Add the first request")
}
