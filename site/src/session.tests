import json
import test_tabs { css, open_tab }
import ./fixtures { round_meeting, small_meeting }
import ./pages {
  click_each, go_to, keep, kept, on_the_floor, open_meeting, problem, raise_objection, seats,
}

with test_tabs

test "a decision can be undone and redone, and leaves no trace in the minutes" {
  tab = open_meeting(small_meeting())
  expect tab.is_disabled("Undo") and tab.is_disabled("Redo")
  click_each(tab, ["Ash supports", "Bo supports", "Fund for $150.01", "Undo"])
  expect tab.is_visible("Undid “Funded: Canoe, $150.01”.")
  expect seats(tab) == ["Ash $100 left pays $75.01", "Bo $100 left pays $75", "Cy $100 left"]
  go_to(tab, "Minutes")
  expect tab.count(css(".numbered li")) == 0

  tab.click("Redo")
  expect tab.is_visible("Redid “Funded: Canoe, $150.01”.") and tab.count(css(".numbered li")) == 1
  click_each(tab, ["Undo", "Undo"])
  tab.reload()
  expect seats(tab) == ["Ash $100 left supports", "Bo $100 left", "Cy $100 left"]
}

test "only the last 200 changes can be undone" {
  set_time_limit(120s)
  tab = open_meeting(round_meeting())
  for _ in 0..201 { tab.click("Ash supports") }
  for _ in 0..200 { tab.click("Undo") }
  expect tab.is_disabled("Undo")
  expect seats(tab) == ["Ash $100 left pays $60", "Bo $100 left", "Cy $100 left"]
}

test "a change that's refused, or that changes nothing, isn't a step to undo" {
  tab = open_meeting(small_meeting())
  go_to(tab, "Shares")
  click_each(tab, ["Options for Bo", "Rename", "Save", "Add a member", "Save", "Cancel"])
  expect tab.is_disabled("Undo")
}

test "two tabs share one meeting, and neither can undo the other's work" {
  laptop = open_meeting(small_meeting())
  projector = open_tab("/")
  laptop.click("Ash supports")
  click_each(projector, ["Bo supports", "Fund for $150.01"])
  expect on_the_floor(laptop) == ["Kiln", "$90"] and laptop.is_disabled("Undo")
}

test "an objection to a request that another tab has just funded is refused, and says so" {
  laptop = open_meeting(small_meeting())
  projector = open_tab("/")
  click_each(laptop, ["The rest support", "Cy objects"])
  projector.click("Fund for $150.01")
  laptop.click("Record the objection")
  expect laptop.is_visible("That has changed since it was shown, so nothing was done.")
}

test "an objection that two tabs resolve at once is resolved once, and the second is told" {
  laptop = open_meeting(small_meeting())
  projector = open_tab("/")
  raise_objection(laptop, "Cy", "No rack")
  laptop.click("Cy supports")
  click_each(projector, ["Cy stands aside", "Lift the objection"])
  laptop.click("Lift the objection")
  expect problem(laptop) == ["That has changed since it was shown, so nothing was done."]
  expect seats(projector)[2] == "Cy $100 left stands aside"
}

test "a purchase that two tabs withdraw at once is returned once" {
  laptop = open_meeting(small_meeting())
  projector = open_tab("/")
  click_each(laptop, ["The rest support", "Fund for $150.01"])
  for tab in [laptop, projector] {
    go_to(tab, "Funded")
    tab.click("Withdraw Canoe")
  }

  projector.click("Withdraw it")
  laptop.click("Withdraw it")
  expect laptop.is_visible("That has changed since it was shown, so nothing was done.")
  go_to(laptop, "Meeting")
  expect seats(laptop) == ["Ash $100 left", "Bo $100 left", "Cy $100 left"]
}

test "a version that's scaled down while another tab lowers the price is refused" {
  laptop = open_meeting(small_meeting())
  projector = open_tab("/")
  click_each(laptop, ["Ash supports", "Scale it down to $100 or less"])
  projector.click("Scale it down to $100 or less")
  projector.type("Cost", "40")
  projector.click("Put it on the floor")
  expect seats(projector)[0] == "Ash $100 left pays $40"
  laptop.click("Put it on the floor")
  expect problem(laptop) == ["That has changed since it was shown, so nothing was done."]
  expect on_the_floor(projector)[1] == "$40" and seats(projector)[0] == "Ash $100 left pays $40"
}

test "if the browser has no room to save a change, the page says so" {
  tab = open_meeting(small_meeting())
  tab.click("Ash supports")
  expect not tab.screen().contains("Your changes couldn't be saved")
  tab.set_storage_full(true)
  tab.click("Bo supports")
  expect tab.screen().contains("Your changes couldn't be saved")
}

test "changes that there's no room to save can still be undone and redone" {
  tab = open_meeting(small_meeting())
  tab.set_storage_full(true)
  click_each(tab, ["Ash supports", "Bo stands aside", "Undo", "Undo", "Redo"])
  expect seats(tab) == ["Ash $100 left supports", "Bo $100 left", "Cy $100 left"]
}

test "a dialog that was left open doesn't lift an objection that was raised since" {
  laptop = open_meeting(small_meeting())
  projector = open_tab("/")
  raise_objection(laptop, "Cy", "No rack")
  laptop.click("Cy supports")
  click_each(projector, ["Cy stands aside", "Lift the objection"])
  raise_objection(projector, "Cy", "It leaks")
  laptop.click("Lift the objection")
  expect projector.texts(css(".concern p")) == ["Cy objects: It leaks"]
}

test "a dialog that was left open doesn't give the next meeting the last one's surplus" {
  laptop = open_meeting(small_meeting())
  projector = open_tab("/")
  click_each(laptop, ["Menu", "Meeting details"])
  click_each(projector, ["Menu", "Begin the next meeting"])
  projector.type("Surplus", "30")
  projector.click("Begin")
  laptop.click("Save")
  expect seats(projector) == ["Ash $110 left", "Bo $110 left", "Cy $110 left"]
}

test "a yes to withdrawing one purchase doesn't withdraw another" {
  laptop = open_meeting(small_meeting())
  projector = open_tab("/")
  click_each(projector, ["The rest support", "Fund for $150.01"])
  go_to(laptop, "Funded")
  laptop.click("Withdraw Canoe")
  click_each(projector, ["Undo", "Options for Canoe", "Edit the request"])
  projector.type("What's wanted", "Raft")
  projector.type("Cost", "30")
  click_each(projector, ["Save", "The rest support", "Fund for $30"])
  laptop.click("Withdraw it")
  expect seats(projector) == ["Ash $90 left", "Bo $90 left", "Cy $90 left"]
}

// A test can't kill the browser, so this looks in the one area that Stet puts back after a crash.
test "a decision is kept where it outlasts a browser that's killed" {
  tab = open_tab("/")
  tab.click("Fund for $1,100")
  saved = tab.stored(:unsent, "common-surplus") else ""
  expect json.try_decode<Saved>(saved)?.meeting.ledger.purchases.size == 3
}

test "a meeting that an earlier release kept is carried on" {
  tab = open_tab("/")
  tab.store(:local, "common-surplus", json.encode(Saved { meeting: small_meeting() }))
  tab.reload()
  click_each(tab, ["Ash supports", "Bo supports", "Undo"])
  tab.reload()
  expect seats(tab) == ["Ash $100 left supports", "Bo $100 left", "Cy $100 left"]
}

test "a yes to removing a member is refused if another tab has changed what becomes of their money" {
  laptop = open_meeting(small_meeting())
  go_to(laptop, "Shares")
  click_each(laptop, ["Options for Cy", "Remove"])
  var changed = small_meeting()
  if each(true, false) {
    changed.begin_next(changed.date, 30_000)  // The shares are the same, but Cy now has savings.
  } else {
    changed.add_member("Di")
  }

  keep(laptop, changed)
  laptop.click("Remove them")
  expect kept(laptop) == changed
  expect laptop.is_visible("That has changed since it was shown, so nothing was done.")
}
