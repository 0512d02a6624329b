import ./fixtures { small_meeting }
import ./moves { likely_moves, play }

expect read_names(" Mo, Mary Ann;Oz\r\n\nMo\tNell, ") == ["Mo", "Mary Ann", "Oz", "Mo", "Nell"]
expect read_names(" ,\n") == []

test "saving any form as it's shown changes nothing" (seed: u32) {
  var meeting = small_meeting()
  for move in likely_moves(seed, 60) {
    play(edit meeting, move) catch _ { continue }
    var saved = copy meeting
    (commune, date, surplus) = DetailsEntry.showing(meeting).read()
    saved.set_details(commune, date, surplus)
    for request in meeting.requests {
      (wish, cheaper) = WishEntry.showing(request).read()
      saved.revise(request.id, wish, cheaper)
    }

    expect saved == meeting
  }
}
