// Who the members are.
import json { Json }
import unicode
import ./refusal { Refusal }
import ./split { MemberId }

// Those who've left are kept in `former`, since the minutes may still name them. An id is never
// used twice, so a newcomer can't inherit someone else's support or payments.
pub type Roster {
  pub readonly members: Map<MemberId, Text> = Map(),
  pub readonly former: Map<MemberId, Text> = Map(),
  pub readonly next_id: MemberId = 0,
}
  claim every member, _ in @members { member < @next_id }

pub Roster is Json

pub fn Roster.new(names: [Text]) -> Roster {
  claim if succeeds {
    result.members.values() == names.map(name => Text(unicode.trim(name)))
  }

  var roster = Roster {}
  for at, name in names {
    invariant roster.members.values() == names[..at].map(other => Text(unicode.trim(other)))

    roster.add(name)
  }

  roster
}

pub fn Roster.name_of(self, member: MemberId) -> Text {
  @members.get(member) else @former.get(member) else "A former member"
}

// Whoever is a member now either was before, or has an id that hadn't been given out.
pub fn reuses_no_id(now: Roster, before: Roster) -> Bool {
  now.next_id >= before.next_id
    and now.members.all((member, _) => before.members.has(member) or member >= before.next_id)
}

pub fn without_invisibles(typed: Str) -> Text { unicode.split_where(typed, is_invisible).join("") }

fn is_invisible(letter: Char) -> Bool {
  is_control = letter is '\u{0}'..='\u{1f}' | '\u{7f}'..='\u{9f}'
  unicode.is_default_ignorable(letter) or (is_control and not letter.is_space())
}

// Two names have the same key if they differ only in case, runs of spaces and invisible characters.
fn key_of(name: Str) -> Text {
  unicode.name_key(unicode.words(without_invisibles(name)).join(" "))
}

pub fn looks_blank(name: Str) -> Bool { key_of(name).is_empty() }

// A name has to show, and look different from the other members'.
pub spec fn is_free(name: Str, roster: Roster, owner: MemberId?) -> Bool {
  not looks_blank(name)
    and every member, other in roster.members { member == owner or key_of(other) != key_of(name) }
}

pub fn Roster.add(edit self, name: Str) {
  claim succeeds == is_free(name, old self, none)
  claim if fails { identical(self, old self) } else { @members.size == old @members.size + 1 }
  claim every member, _ in old @members { @members.has(member) }

  @members[@next_id] = @free_name(name, @next_id)
  @next_id += 1
}

pub fn Roster.rename(edit self, member: MemberId, name: Str) {
  claim succeeds == (old @members.has(member) and is_free(name, old self, member))
  claim @members.size == old @members.size
  claim every other: MemberId { @members.has(other) == old @members.has(other) }

  if not @members.has(member) { fail Refusal.gone }
  @members[member] = @free_name(name, member)
}

pub fn Roster.remove(edit self, member: MemberId) {
  claim succeeds == (old @members.has(member) and old @members.size > 1)
  claim if fails { identical(self, old self) } else { 1 <= @members.size == old @members.size - 1 }
  claim every other, _ in old @members { other == member or @members.has(other) }

  name = copy (@members.get(member) else fail Refusal.gone)
  staying = @members.filter((other, _) => other != member)
  if staying.is_empty() { fail Refusal.no_members }
  @members = staying
  @former[member] = name
}

// Tidies a name, and refuses one that the facilitator couldn't tell from another member's.
fn Roster.free_name(self, typed: Str, owner: MemberId) -> Text {
  if looks_blank(typed) { fail Refusal.name_is_blank }
  wanted = key_of(typed)
  if @members.any((member, other) => member != owner and key_of(other) == wanted) {
    fail Refusal.name_is_taken
  }

  unicode.trim(typed)
}

test "names are tidied, and have to differ by more than their case" {
  var roster = Roster([" Ash ", "Émile"])
  expect roster.add("éMILE") fails :name_is_taken
  expect roster.add("  ") fails :name_is_blank
  expect roster.rename(0, "émile") fails :name_is_taken
  roster.rename(1, "émile")
  expect roster.members.values() == ["Ash", "émile"]
}

test "someone who leaves can still be named, and their id isn't used again" {
  var roster = Roster(["Ash", "Bo"])
  roster.remove(1)
  expect roster.remove(0) fails :no_members
  roster.add("Bo")
  expect roster.members.keys() == [0, 2]
  expect roster.name_of(1) == "Bo"
}

test "two names clash just if they read the same, whatever spaces and unseen marks they have" (
  marks: List<(u8, u8)>,
) {
  // A mark goes before a piece, or at the end. Only a place that has a space can take another.
  pieces = ["Zo", "e", "\u{308}", " ", "A", "nn"]
  unseen = [
    "\u{200b}",
    "\u{200d}",
    "\u{200e}",
    "\u{2060}",
    "\u{ad}",
    "\u{feff}",
    "\u{fe0f}",
    "\u{7f}",
  ]
  spaces = [" ", "\t", "\u{a0}", "\u{2009}", "\u{3000}"]
  var before = List.filled(pieces.size + 1, Text(""))
  for (place, kind) in marks {
    at = place % before.size
    is_space = at is 0 | 3 | 4 | 6 and kind >= 128
    before[at].add(if is_space { spaces[kind % spaces.size] } else { unseen[kind % unseen.size] })
  }

  typed = List.filled_by(before.size, at => "{before[at]}{pieces.get(at) else ""}").join("")
  expect Roster(["Zoë Ann", typed]) fails :name_is_taken
  var roster = Roster([typed, "Zoëann", "Zoe Ann", "Zoë An n"])
  expect roster.add("Zoë Ann") fails :name_is_taken
  expect roster.rename(1, "Zoë Ann") fails :name_is_taken
  expect roster.add(before.join("")) fails :name_is_blank
}
