import test_tabs { BrowserTab, css }
import ./fixtures { sauna, small_meeting }
import ./pages { click_each, go_to, on_the_floor, open_meeting, problem, seats, verdict }

with test_tabs

fn open_sauna() -> BrowserTab {
  var meeting = small_meeting()
  meeting.bring_to_floor(sauna)
  open_meeting(meeting)
}

fn offered(tab: BrowserTab) -> List<Text> { tab.texts(css(".offers button")) }

test "the proposer's cheaper version is offered once the supporters can afford it" {
  tab = open_sauna()
  expect offered(tab) == []
  tab.click("Ash supports")
  expect offered(tab) == ["Scale it down to $100 or less"]
  expect verdict(tab)[1]
    == "Its supporters have $100 left in all. “Steam tent” would need $20 more."

  tab.click("Cy supports")
  expect verdict(tab) == ["$200 short", "Its supporters have $200 left in all."]
  tab.click("Switch to “Steam tent” for $120")
  expect on_the_floor(tab) == ["Steam tent", "$120"] and offered(tab) == []
  expect seats(tab) == ["Ash $100 left pays $60", "Bo $100 left", "Cy $100 left pays $60"]

  tab.click("Fund for $120")
  go_to(tab, "Funded")
  expect tab.texts(css(".receipt > :is(header, p)"))
    == ["Steam tent $120.00", "In place of “Sauna” at $400."]
}

test "a request can be scaled down to what its supporters have, or less" {
  tab = open_sauna()
  click_each(tab, ["Ash supports", "Scale it down to $100 or less"])
  expect tab.value("Cost") == "100"
  tab.type("Cost", "100.01")
  tab.click("Put it on the floor")
  expect problem(tab) == ["The supporters can't pay more than $100."]

  tab.type("Cost", "100")
  tab.type("What it would buy", "Foot bath")
  tab.click("Put it on the floor")
  expect on_the_floor(tab) == ["Foot bath", "$100"]
  tab.click("Fund for $100")
  expect seats(tab) == ["Ash $0 left", "Bo $100 left", "Cy $100 left"]
}

test "going back to the full version asks the supporters again" {
  tab = open_sauna()
  click_each(tab, ["The rest support", "Switch to “Steam tent” for $120"])
  expect tab.texts(css(".instead span")) == ["In place of “Sauna” at $400."]
  tab.click("Go back to that, and ask again")
  expect on_the_floor(tab) == ["Sauna", "$400"] and verdict(tab)[0] == "Who supports this?"
}

test "a scaled-down version can be corrected without losing its support" {
  tab = open_sauna()
  click_each(tab, ["Ash supports", "Scale it down to $100 or less", "Put it on the floor"])
  click_each(tab, ["Options for Sauna, scaled down", "Edit the request"])
  expect (tab.value("Its cost"), tab.value("Cost now")) == ("120", "100")
  tab.type("Cost now", "95")
  tab.click("Save")
  expect seats(tab)[0] == "Ash $100 left pays $95"
}

test "the proposer's version can be corrected once it's taken up, or taken away" {
  tab = open_sauna()
  click_each(tab, ["The rest support", "Switch to “Steam tent” for $120"])
  click_each(tab, ["Options for Steam tent", "Edit the request"])
  tab.type("Its cost", "90")
  tab.click("Save")
  expect seats(tab)[0] == "Ash $100 left pays $30"

  click_each(tab, ["Options for Steam tent", "Edit the request"])
  for field in ["A cheaper version (optional)", "Its cost"] { tab.type(field, "") }
  tab.click("Save")
  expect on_the_floor(tab) == ["Sauna", "$400"] and verdict(tab)[0] == "Who supports this?"
}

test "a cheaper version that takes exactly what's left is offered" {
  var meeting = small_meeting()
  meeting.set_details("Elm Farm", meeting.date, 36_000)
  meeting.bring_to_floor(sauna)
  tab = open_meeting(meeting)
  tab.click("Ash supports")
  expect offered(tab) == ["Switch to “Steam tent” for $120", "Scale it down to $120 or less"]
  expect verdict(tab) == ["$280 short", "Its supporters have $120 left in all."]
}

test "editing a request that's been scaled down keeps the proposer's own cheaper version" {
  tab = open_sauna()
  click_each(tab, ["Ash supports", "Scale it down to $100 or less", "Put it on the floor"])
  click_each(tab, ["Options for Sauna, scaled down", "Edit the request"])
  tab.type("Details (optional)", "By the pond")
  click_each(tab, ["Save", "Go back to that, and ask again", "The rest support"])
  expect offered(tab) == ["Switch to “Steam tent” for $120", "Scale it down to $300 or less"]
}
