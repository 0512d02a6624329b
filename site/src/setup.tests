import json
import test_tabs { css, open_tab }
import ./example { example_meeting }
import ./fixtures { canoe_meeting, cy, february_meeting, january, small_meeting }
import ./moves { Name, likely_moves, play }
import ./pages {
  add_member, begin_next, click_each, correct, enter_members, go_to, kept, kept_book, listed_under,
  on_the_floor, open_meeting, problem, raise_objection, rename_member, seats, start_from_scratch,
}
import ./store { Saved }

with test_tabs

test "a first visit shows the example, and leads to a meeting of one's own" {
  tab = open_tab("/")
  expect on_the_floor(tab) == ["Two canoes for the South Anna", "$1,100"]
  tab.click("Start your own")
  tab.type("Commune", "Acre")
  tab.type("Surplus", "1,000")
  enter_members(tab, "Mo, Nell\nOz")
  expect tab.is_visible("$1,000 makes 3 equal shares of $333.33, with $0.01 that won't divide.")
  tab.click("Begin")
  expect tab.texts(css("h1")) == ["Acre"] and not tab.is_visible("Start your own")

  tab.click("Add the first request")
  tab.type("What's wanted", "Hammock")
  tab.type("Cost", "80")
  tab.press("enter")
  expect seats(tab) == ["Mo $333.33 left", "Nell $333.33 left", "Oz $333.33 left"]
  click_each(tab, ["Undo", "Undo"])
  expect tab.is_visible("Start your own")
}

test "a half-filled setup says what's missing" {
  tab = open_tab("/")
  click_each(tab, ["Start your own", "Begin"])
  expect problem(tab) == ["Give the commune's name."]
  tab.type("Commune", "Acre")
  tab.type("Date", "")
  tab.click("Begin")
  expect problem(tab) == ["Give the meeting's date."]
  tab.type("Date", "2027-02-01")
  tab.type("Surplus", "50")
  tab.click("Begin")
  expect problem(tab) == ["A meeting needs at least one member."]
  enter_members(tab, "Mo, mo")
  tab.click("Begin")
  expect problem(tab)
    == ["Two members can't have the same name. Add an initial to tell them apart."]
}

test "the surplus can be corrected, but not to less than has been paid" {
  tab = open_meeting(small_meeting())
  click_each(tab, ["Ash supports", "Bo supports", "Fund for $150.01", "Menu", "Meeting details"])
  tab.type("Surplus", "225.02")
  tab.click("Save")
  expect problem(tab).size == 1
  tab.type("Surplus", "225.03")
  tab.click("Save")
  expect seats(tab) == ["Ash $0 left", "Bo $0.01 left", "Cy $75.01 left"]
}

test "the next meeting shares out a new surplus, and an objection still holds" {
  tab = open_meeting(small_meeting())
  click_each(tab, ["The rest support", "Fund for $150.01"])
  raise_objection(tab, "Cy", "Smoke")
  tab.click("Hold for discussion")
  go_to(tab, "Funded")
  click_each(tab, ["Menu", "Begin the next meeting", "Download its minutes first"])
  expect tab.downloads().size == 1
    and tab.has_text(css("dialog"), "as their savings, $149.99 in all.")
  tab.type("Surplus", "600")
  tab.click("Begin")
  expect seats(tab) == ["Ash $249.99 left", "Bo $250 left", "Cy $250 left"]
  expect listed_under(tab, "Held by an objection") == ["Kiln", "$90"]
}

test "an example that's been renamed is treated as one's own meeting" {
  tab = open_tab("/")
  click_each(tab, ["Menu", "Meeting details"])
  tab.type("Commune", "Acre")
  click_each(tab, ["Save", "Menu", "Start from scratch"])
  expect tab.is_visible("Download its minutes first") and tab.count(css(".start")) == 0
}

test "a name that's still being typed when Begin is clicked gets a share" {
  tab = open_tab("/")
  tab.click("Start your own")
  tab.type("Commune", "Acre")
  tab.type("Surplus", "1,000")
  tab.type("Members", "Mo, Nell, Oz")
  tab.click("Begin")
  expect tab.is_visible("3 equal shares of $333.33")
}

test "saving the details as they're shown changes nothing, down to the odd cents" {
  tab = open_meeting(small_meeting())
  click_each(tab, ["Menu", "Meeting details"])
  expect tab.value("Surplus") == "300.02"
  tab.click("Save")
  expect tab.is_disabled("Undo")
}

test "the next meeting can have another name, and a surplus of nothing" {
  tab = open_meeting(small_meeting())
  click_each(tab, ["Menu", "Begin the next meeting"])
  tab.type("Commune", "Oak Farm")
  tab.type("Surplus", "0")
  click_each(tab, ["Begin", "The rest support"])
  expect tab.texts(css("h1")) == ["Oak Farm"]
  expect seats(tab)
    == ["Ash $100 left pays $50.01", "Bo $100 left pays $50", "Cy $100 left pays $50"]
}

test "a meeting with no money at all can't fund anything" {
  tab = open_meeting(small_meeting())
  click_each(tab, ["Menu", "Meeting details"])
  tab.type("Surplus", "0")
  click_each(tab, ["Save", "The rest support"])
  expect tab.is_disabled("Fund for $150.01")
  expect seats(tab) == ["Ash $0 left supports", "Bo $0 left supports", "Cy $0 left supports"]
  expect tab.attribute(css(".meter div"), "style") == "width: 0%;"
}

test "two members with the very same name aren't given one share between them" {
  tab = open_tab("/")
  tab.click("Start your own")
  tab.type("Commune", "Acre")
  tab.type("Surplus", "900")
  enter_members(tab, "Sam, Mo, Sam")
  tab.click("Begin")
  expect problem(tab)
    == ["Two members can't have the same name. Add an initial to tell them apart."]
}

test "everyone who's listed gets a share, or else the meeting doesn't begin" {
  names =
    [each(Name.all), each(Name.ash, Name.bo), each(Name.ash, Name.di)].map(it => Text(it.name))
  tab = open_tab("/")
  tab.click("Start your own")
  tab.type("Commune", "Acre")
  tab.type("Surplus", "900")
  enter_members(tab, names.join(each(", ", "\n")))
  tab.click("Begin")
  if Set.of(names).size == 3 {
    tab.click("Add the first request")
    tab.type("What's wanted", "Hammock")
    tab.type("Cost", "80")
    tab.press("enter")
    expect seats(tab) == names.map(name => "{name} $300 left")
  } else {
    expect problem(tab).size == 1 and tab.texts(css("h1")) == ["Persimmon Hollow"]
  }
}

test "requests that were added to the example aren't replaced without a warning" {
  tab = open_tab("/")
  tab.click("Add a request")
  tab.type("What's wanted", "Hammock")
  tab.type("Cost", "80")
  click_each(tab, ["Add to the queue", "Start your own"])
  expect tab.is_visible("Download its minutes first")
}

test "only the untouched example is replaced without a warning" {
  set_time_limit(120s)
  (tab, untouched) = (open_tab("/"), example_meeting(january(8)))
  var tried = Set<Text>()
  for move in likely_moves(1, 400, :no_refunds) {
    var book = Book(), meeting = copy untouched
    play(edit book, edit meeting, move) catch _ { continue }
    if not tried.add(if meeting == untouched { "nothing" } else { move.name }) { continue }

    tab.store(:unsent, "common-surplus", json.encode(Saved { meeting, is_example: true }))
    for purpose in ["Start from scratch", "Begin the next meeting"] {
      click_each(tab, ["Menu", purpose])
      expect (move, tab.is_visible("Download its minutes first")) == (move, meeting != untouched)
      tab.click("Cancel")
    }
  }

  expect tried.has("nothing") and tried.size >= 15
}

test "the next meeting takes new money alone, keeps savings over a reload, and can be undone" {
  tab = open_meeting(small_meeting())
  click_each(tab, ["Ash supports", "Bo supports", "Fund for $150.01"])
  first = kept(tab)
  click_each(tab, ["Menu", "Begin the next meeting"])
  expect tab.texts(css("dialog .muted")) == [
    "The surplus is new money alone, and may be $0. Members keep what they have left as their savings, $149.99 in all. The $0.02 that's waiting is added to the surplus for you. The unfunded requests and their objections carry over too.",
  ]
  tab.type("Surplus", "300.01")
  expect tab.is_visible("$300.01 and $0.02 from the last meeting make 3 equal shares of $100.01.")
  click_each(tab, ["Begin", "Undo"])
  expect kept(tab) == first and seats(tab) == ["Ash $24.99 left", "Bo $25 left", "Cy $100 left"]

  tab.click("Redo")
  tab.reload()
  expect seats(tab) == ["Ash $125 left", "Bo $125.01 left", "Cy $200.01 left"]
  expect tab.texts(css(".surplus strong")) == ["$450.02"]
}

test "each dialog shares out just the money that its meeting would" {
  var meeting = february_meeting()
  meeting.remove_member(cy)
  tab = open_meeting(meeting)
  for (purpose, expected) in [
    ("Meeting details", "$10 and $0.02 from the last meeting make 2 equal shares of $5.01."),
    (
      "Begin the next meeting",
      "$10 and $100.01 from the last meeting make 2 equal shares of $55, with $0.01 that won't divide.",
    ),
  ] {
    click_each(tab, ["Menu", purpose])
    tab.type("Surplus", "10")
    expect tab.texts(css(".division")) == [expected]
    tab.click("Cancel")
  }

  click_each(tab, ["Menu", "Start from scratch"])
  tab.type("Commune", "Acre")
  tab.type("Surplus", "10")
  enter_members(tab, "Ash, Bo")
  expect tab.texts(css(".division, dialog .muted"))
    == ["$10 makes 2 equal shares of $5.", "No savings carry over."]
  tab.click("Begin")
  expect tab.texts(css(".surplus strong")) == ["$10"]
}

test "a next meeting that would pass a billion dollars is refused, and changes nothing" {
  tab = open_meeting(february_meeting())
  click_each(tab, ["Menu", "Begin the next meeting"])
  tab.type("Surplus", "$999,999,549.99")
  tab.click("Begin")
  expect kept(tab) == february_meeting()
    and problem(tab) == [
      "That surplus and everything that's carried over or refunded would come to more than a billion dollars.",
    ]
  tab.type("Surplus", "$999,999,549.98")
  tab.click("Begin")
  expect tab.texts(css(".surplus strong")) == ["$1,000,000,000"]
}

test "members who are listed with “and” each get a share" {
  tab = open_tab("/")
  for (typed, shares) in [
    ("Ash, Bo and Cy", "Ash $100.00 Bo $100.00 Cy $100.00"),
    ("Ash, Bo, and Cy", "Ash $100.00 Bo $100.00 Cy $100.00"),
    ("Sandy and Andy", "Sandy $150.00 Andy $150.00"),
  ] {
    start_from_scratch(tab, typed, "300")
    go_to(tab, "Shares")
    expect tab.texts(css("tbody :is(.member, strong)")).join(" ") == shares
  }

  rename_member(tab, "Andy", "Salt and Pepper")
  expect tab.texts(css("tbody .member")) == ["Sandy", "Salt and Pepper"]
}

test "a name that only differs by its spaces, or by what can't be seen, doesn't get a second share" {
  taken = "Two members can't have the same name. Add an initial to tell them apart."
  twin = each("Mary  Ann", "Mary\u{a0}Ann", "Mary \u{200b}Ann")
  tab = open_tab("/")
  start_from_scratch(tab, "Mary Ann, {twin}", "300")
  expect problem(tab) == [taken]
  tab.type("Members", "Mary Ann, Bo")
  tab.click("Begin")

  for is_new in [true, false] {
    if is_new { add_member(tab, twin) } else { rename_member(tab, "Bo", twin) }
    expect problem(tab) == [taken]
    tab.click("Cancel")
  }

  add_member(tab, "Maryann")
  expect tab.texts(css("tbody .member")) == ["Mary Ann", "Bo", "Maryann"]
}

test "a meeting that was saved with two such names still opens, and goes on to the next" {
  saved = json.encode(Saved { meeting: small_meeting() })
  tab = open_tab("/")
  tab.store(:unsent, "common-surplus", saved.replace("Ash", "Mary Ann").replace("Bo", "Mary  Ann"))
  tab.reload()
  begin_next(tab, "2027-02-05", "30")
  expect kept(tab)?.ledger.roster.members.values() == ["Mary Ann", "Mary  Ann", "Cy"]
  expect kept_book(tab)?.meetings.size == 1
}

test "an amount that has a comma and begins with 0 isn't taken as a surplus, a cost or a receipt's price" {
  typed = each("0,100", "$00,100")
  tab = open_meeting(canoe_meeting())
  start_from_scratch(tab, "Mo", typed)
  expect problem(tab) is [message] and message.starts_with("Write the surplus in dollars")

  click_each(tab, ["Cancel", "Add a request"])
  tab.type("What's wanted", "Hammock")
  tab.type("Cost", typed)
  tab.click("Add to the queue")
  expect problem(tab) is [message] and message.starts_with("Write the cost of the request in")

  tab.click("Cancel")
  go_to(tab, "Funded")
  correct(tab, "Canoe", typed)
  expect problem(tab) is [message] and message.starts_with("Write the cost of the purchase in")
  expect kept(tab) == canoe_meeting()
}
