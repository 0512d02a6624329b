import random
import test_tabs { BrowserTab, css }
import ./fixtures { bo, round_meeting, small_meeting }
import ./pages { go_to, keep, kept, open_meeting, raise_objection, seats }
import ./request { Position, Stance }
import ./split { MemberId }

with test_tabs

test "the circle can be gone round by keys, from the first who hasn't spoken" {
  tab = open_meeting(small_meeting())
  tab.click("Ash supports")
  go_to(tab, "Minutes")
  for key in ["g", "a", "s", "s"] { tab.press(key) }
  expect seats(tab)
    == ["Ash $100 left pays $75.01", "Bo $100 left stands aside", "Cy $100 left pays $75"]

  tab.press("o")
  expect tab.value("Their concern") == ""
  tab.press("enter")
  tab.press("s")
  expect tab.is_visible("Resolve Cy's objection")
  tab.press("escape")
  tab.press("ctrl+z")
  expect seats(tab)[2] == "Cy $100 left pays $75"
  tab.press("ctrl+shift+z")
  expect seats(tab)[2] == "Cy $100 left objects"
}

test "a key that opens a dialog isn't typed into it, and keys there aren't shortcuts" {
  tab = open_meeting(small_meeting())
  tab.press("n")
  tab.press("g")
  expect tab.value("What's wanted") == "g"
  tab.press("escape")
  tab.press("?")
  expect tab.count(css("dl.shortcuts dt")) == 5
}

fn press_each(tab: BrowserTab, keys: [Str]) {
  for key in keys { tab.press(key) }
}

// Types wherever the focus is, as a facilitator who isn't looking would.
fn type_blind(tab: BrowserTab, words: Str) {
  for letter in words.chars {
    tab.press(if letter == ' ' { "space" } else { "{letter}" })
  }

  tab.press("enter")
}

fn open_dialog(tab: BrowserTab) -> List<Text> { tab.texts(css("dialog[open] h2")) }

test "recording or lifting an objection by key moves on to the next member" {
  tab = open_meeting(round_meeting())
  press_each(tab, ["g", "o"])
  type_blind(tab, "No rack")
  tab.press("o")
  type_blind(tab, "It leaks")
  tab.press("s")
  expect tab.texts(css(".concern p")) == ["Ash objects: No rack", "Bo objects: It leaks"]
  expect seats(tab)[2] == "Cy $100 left supports"

  press_each(tab, ["g", "s"])
  expect open_dialog(tab) == ["Resolve Ash's objection"]
  tab.press("enter")
  expect seats(tab)[0] == "Ash $100 left supports" and tab.is_disabled("Fund for $60")
  tab.press("s")
  expect open_dialog(tab) == ["Resolve Bo's objection"]
}

test "support after an objection is the next member's" {
  tab = open_meeting(round_meeting())
  press_each(tab, ["g", "o"])
  type_blind(tab, "No rack")
  press_each(tab, ["s", "a"])
  expect seats(tab)
    == ["Ash $100 left objects", "Bo $100 left supports", "Cy $100 left stands aside"]
  expect open_dialog(tab).is_empty()
}

test "cancelling an objection stays with its member" {
  tab = open_meeting(round_meeting())
  press_each(tab, ["g", "o", "escape", "s"])
  expect seats(tab) == ["Ash $100 left pays $60", "Bo $100 left", "Cy $100 left"]
}

test "an objection that's made by a click doesn't move the focus on" {
  tab = open_meeting(round_meeting())
  press_each(tab, ["g", "o", "escape"])
  raise_objection(tab, "Ash", "No rack")
  expect tab.is_focused("Ash objects")
}

table key_for(stance: Stance) -> Str {
  :supports     => "s"
  :stands_aside => "a"
  :objects      => "o"
}

test "round after round, each key records the stance of the member whose turn it is" {
  set_time_limit(120s)

  // Bo has left, so a member's id isn't their place in the circle.
  var meeting = round_meeting()
  for name in ["Di", "Ed"] { meeting.add_member(name) }
  meeting.remove_member(bo)
  tab = open_meeting(meeting)
  var rng = random.new(1), said = Map<MemberId, Position>(), tried = Set<(Stance?, Stance)>()
  for _ in 0..3 {
    keep(tab, meeting)
    said.clear()
    for _ in 0..4 {
      tab.press("g")
      for member in meeting.ledger.roster.members.keys() {
        (was, stance) = (said.get(member)?.stance, Stance.all[rng.below(3)])
        has_dialog = (was == :objects) != (stance == :objects)
        if has_dialog and rng.chance(0.3) { press_each(tab, [key_for(stance), "escape"]) }
        tab.press(key_for(stance))

        // These letters would be stances, if they missed the dialog.
        if has_dialog { type_blind(tab, "so") }
        said[member] = Position { stance, reason: if stance == :objects { "so" } else { "" } }
        tried.add((was, stance))
        expect kept(tab)?.requests[0].positions == said and open_dialog(tab).is_empty()
      }
    }
  }

  expect tried.size == 12
}
