import test_tabs { BrowserTab, css }
import ./fixtures { cy, february_meeting, small_meeting }
import ./pages { click_each, go_to, on_the_floor, open_meeting, seats, verdict }

with test_tabs

fn tally(tab: BrowserTab) -> List<Text> { tab.texts(css(".tally li")) }

test "each tap updates the split, and nothing can be funded until it's covered" {
  tab = open_meeting(small_meeting())
  expect on_the_floor(tab) == ["Canoe", "$150.01"]
  expect verdict(tab)[0] == "Who supports this?"

  click_each(tab, ["Ash supports", "Cy stands aside"])
  expect verdict(tab) == ["$50.01 short", "Its supporters have $100 left in all."]
  expect tab.is_disabled("Fund for $150.01")

  tab.click("Bo supports")
  expect verdict(tab)[1] == "2 supporters pay $75 or $75.01 each."
  expect seats(tab)
    == ["Ash $100 left pays $75.01", "Bo $100 left pays $75", "Cy $100 left stands aside"]
  expect tally(tab) == ["2 in support", "1 standing aside", "0 objecting", "0 yet to speak"]

  tab.click("Bo supports")
  expect tally(tab) == ["1 in support", "1 standing aside", "0 objecting", "1 yet to speak"]
}

test "funding drains the supporters' jars, brings up the next request, and outlasts a reload" {
  tab = open_meeting(small_meeting())
  click_each(tab, ["Ash supports", "Bo supports", "Fund for $150.01"])
  tab.reload()
  expect on_the_floor(tab) == ["Kiln", "$90"]
  expect seats(tab) == ["Ash $24.99 left", "Bo $25 left", "Cy $100 left"]

  click_each(tab, ["Bo supports", "Cy supports"])
  expect verdict(tab)[1] == "Cy pays $65. Bo ($25) pays all they have left."
  for (layer, height) in [
    ("2) .keeping", 0), ("2) .paying", 25), ("3) .keeping", 35), ("3) .paying", 65),
  ] {
    expect tab.attribute(css(".seat:nth-child({layer}"), "style") == "height: {height}%;"
  }
}

test "the rest can be marked at once, and the taps cleared" {
  tab = open_meeting(small_meeting())
  click_each(tab, ["Bo stands aside", "The rest support"])
  expect seats(tab)
    == ["Ash $100 left pays $75.01", "Bo $100 left stands aside", "Cy $100 left pays $75"]
  tab.click("Clear")
  expect tally(tab)[3] == "3 yet to speak"
}

test "a double click decides one request, and not two" {
  tab = open_meeting(small_meeting())
  tab.double_click("Set aside")
  expect on_the_floor(tab) == ["Kiln", "$90"]
}

fn heights(tab: BrowserTab, layer: Str) -> List<Text> {
  List.filled_by(
    tab.count(css(".seat")),
    at => tab.attribute(css(".seat:nth-child({at + 1}) {layer}"), "style") else "",
  )
}

test "jars are all to one scale, on which the member who started with most is full" {
  tab = open_meeting(february_meeting())
  expect heights(tab, ".keeping") == ["height: 62.4%;", "height: 62.5%;", "height: 100%;"]
  expect tab.texts(css(".surplus p"))
    == ["$450.02 unspent of $450.02", "3 equal shares of $100.01, and $149.99 of savings"]
  expect tab.attribute(css(".meter div"), "style") == "width: 100%;"

  tab.click("Cy supports")
  expect heights(tab, ".paying") == ["height: 0%;", "height: 0%;", "height: 44.9%;"]
  tab.click("Fund for $90")
  expect heights(tab, ".keeping") == ["height: 62.4%;", "height: 62.5%;", "height: 55%;"]
  expect tab.attribute(css(".meter div"), "style") == "width: 80%;"
  go_to(tab, "Shares")
  expect tab.attribute(css("[aria-rowindex='4'] .keeping"), "style") == "height: 55%;"
}

test "jars show savings when the shares are nothing, and a leaver doesn't set their scale" {
  var meeting = february_meeting()
  meeting.begin_next(meeting.date, 0)
  meeting.remove_member(cy)
  tab = open_meeting(meeting)
  expect heights(tab, ".keeping") == ["height: 99.9%;", "height: 100%;"]
  expect tab.texts(css(".surplus p")) == [
    "$450.02 unspent of $450.02",
    "2 equal shares of $0, and $250.01 of savings, with $200.01 for the next meeting",
  ]
}
