import ./book { Book }
import ./fixtures { small_meeting }
import ./moves { likely_moves, play }
import ./wording { listed }

expect read_names(" Mo, Mary Ann;Oz\r\n\nMo\tNell, ") == ["Mo", "Mary Ann", "Oz", "Mo", "Nell"]
expect read_names(" ,\n") == []
expect read_names("Mo, \u{200b}, Nell \u{200e}and Oz") == ["Mo", "Nell", "Oz"]

// Each of these is one name, though most have those three letters.
const awkward_names: List<Text> = [
  "Sandy",
  "Andy",
  "andy",
  "Roland",
  "Mary  Ann",
  "Salt And Pepper",
  "Rock-and-Roll",
  "Zoë\u{a0}Ng",
]

const partings: List<Text> = [
  ",",
  "; ",
  "\t",
  "\r\n",
  " and ",
  ", and ",
  ",and ",
  "\nand ",
  " and\n",
  " and and ",
  "\u{a0}and\u{a0}",
]

test "a list of names reads back as it was typed, however they're parted" (picks: List<(u8, u8)>) {
  var names = List<Text>(), typed = ""
  for (name, parting) in picks {
    if not names.is_empty() { typed.add(partings[parting % partings.size]) }
    names.push(awkward_names[name % awkward_names.size])
    typed.add(names[names.size - 1])
  }

  expect read_names(typed) == names
  expect read_names(listed(names)) == names
}

test "saving any form as it's shown changes nothing" (seed: u32) {
  var book = Book(), meeting = small_meeting()
  for move in likely_moves(seed, 60, :no_refunds) {
    play(edit book, edit meeting, move) catch _ { continue }
    var saved = copy meeting
    (commune, date, surplus) = DetailsEntry.showing(meeting).read()
    saved.set_details(commune, date, surplus)
    for request in meeting.requests {
      (wish, cheaper) = WishEntry.showing(request).read()
      saved.revise(request.id, wish, cheaper)
    }

    expect saved == meeting
  }
}
