import test_tabs { BrowserTab, css }
import ./fixtures { small_meeting }
import ./pages { click_each, on_the_floor, open_meeting, raise_objection, seats, verdict }

with test_tabs

fn concerns(tab: BrowserTab) -> List<Text> { tab.texts(css(".concern p")) }

test "an objection stops a request that's covered, until it's resolved" {
  tab = open_meeting(small_meeting())
  tab.click("The rest support")
  raise_objection(tab, "Cy", "We have no rack")
  expect verdict(tab)[0] == "Cy objects" and tab.is_disabled("Fund for $150.01")
  expect concerns(tab) == ["Cy objects: We have no rack"]
  expect tab.texts(css(".tally li"))
    == ["2 in support", "0 standing aside", "1 objecting", "0 yet to speak"]

  click_each(tab, ["Resolve Cy's concern about Canoe", "Lift the objection"])
  expect seats(tab)
    == ["Ash $100 left pays $75.01", "Bo $100 left pays $75", "Cy $100 left stands aside"]
}

test "no tap lifts an objection without asking" {
  tab = open_meeting(small_meeting())
  raise_objection(tab, "Cy", "")
  click_each(tab, ["The rest support", "Clear", "Cy objects", "Cancel", "Cy supports"])
  tab.press("escape")
  expect concerns(tab) == ["Cy objects"]

  click_each(tab, ["Cy supports", "Lift the objection"])
  expect seats(tab)[2] == "Cy $100 left supports" and concerns(tab) == []
}

test "a slip onto Object can be canceled" {
  tab = open_meeting(small_meeting())
  click_each(tab, ["Ash supports", "Ash objects", "Cancel"])
  expect seats(tab)[0] == "Ash $100 left supports"
}

test "holding a request spends nothing" {
  tab = open_meeting(small_meeting())
  tab.click("The rest support")
  raise_objection(tab, "Bo", "")
  tab.click("Hold for discussion")
  expect on_the_floor(tab) == ["Kiln", "$90"]
  expect seats(tab) == ["Ash $100 left", "Bo $100 left", "Cy $100 left"]
}

test "someone who stands aside can give a reason" {
  tab = open_meeting(small_meeting())
  click_each(tab, ["Bo stands aside", "Edit Bo's concern about Canoe"])
  tab.type("Their concern", " I can't swim ")
  tab.press("enter")
  expect concerns(tab) == ["Bo stands aside: I can't swim"]
}

test "standing aside never turns into support, by lifting an objection or by giving no reason" {
  tab = open_meeting(small_meeting())
  raise_objection(tab, "Cy", "")
  click_each(tab, ["Cy stands aside", "Lift the objection"])
  expect seats(tab)[2] == "Cy $100 left stands aside"
  click_each(tab, ["Edit Cy's concern about Canoe", "Record the reason"])
  expect seats(tab)[2] == "Cy $100 left stands aside"
}
