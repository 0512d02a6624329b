const canoe = Wish { full: Version { title: "Canoe", cost: 900 } }
const used_canoe = Version { title: "Used canoe", cost: 400 }

// Member 0 supports it, 1 stands aside, 2 objects, and 3 hasn't spoken.
fn debated() -> Request {
  var request = Request(1, canoe)
  for member, stance in Stance.all { request.mark(member, Position { stance }) }
  request
}

fn stances(request: Request) -> List<Stance?> {
  List.filled_by(4, member => request.stance_of(member))
}

test "only resolving an objection lifts it" {
  var request = debated()
  expect request.mark(2, Position { stance: :supports }) fails :objection_stands
  expect request.mark(2, none) fails :objection_stands
  request.clear_all_but_objections()
  expect stances(request) == [none, none, :objects, none]

  request.resolve(2, false)
  expect stances(request) == [none, none, :stands_aside, none]
  expect not request.has_objection()
  expect request.resolve(2, true) fails :gone
}

test "marking the rest as supporters overrides nobody" {
  var request = debated()
  request.support_from_rest([0, 1, 2, 3])
  expect stances(request) == [:supports, :stands_aside, :objects, :supports]
}

test "support carries over to a lower price, but not to a higher one" {
  var request = debated()
  request.choose(used_canoe)
  expect (request.title(), request.cost()) == ("Used canoe", 400)
  expect request.stance_of(0) == :supports

  request.choose(none)
  expect (request.title(), request.cost()) == ("Canoe", 900)
  expect stances(request) == [none, :stands_aside, :objects, none]
}

test "a cheaper version that's been taken up can be corrected, or taken away" {
  var request = debated()
  request.choose(used_canoe)
  request.revise(canoe, Version { ..used_canoe, cost: 350 })
  expect request.cost() == 350 and request.stance_of(0) == :supports

  request.revise(Wish { full: Version { title: "Canoe", cost: 800 } }, none)
  expect request.cost() == 800 and request.stance_of(0) is none
}

test "a cheaper version has to be cheaper" {
  var request = debated()
  expect request.choose(canoe.full) fails :not_cheaper
  expect request.revise(Wish { ..canoe, fallback: canoe.full }, none) fails :not_cheaper
  expect request.revise(canoe, canoe.full) fails :not_cheaper
}

test "a saved request isn't read if its cheaper version isn't cheaper" {
  var request = debated()
  request.choose(used_canoe)
  saved = json.encode(request)
  expect json.try_decode<Request>(saved.replace("400", "899")) is not none
  expect json.try_decode<Request>(saved.replace("400", "900")) is none
}

test "an edit asks supporters again just if it retitles the version that's been taken up" {
  var request = debated()
  request.choose(used_canoe)
  television = Wish { full: Version { title: "Television", cost: 900 } }
  request.revise(television, used_canoe)
  expect stances(request) == [:supports, :stands_aside, :objects, none]

  request.revise(television, Version { title: "Used Canoe", cost: 300 })
  expect stances(request) == [none, :stands_aside, :objects, none]
}

test "an edit can't move support to the full version by making that the cheaper one" {
  var request = debated()
  request.choose(used_canoe)
  request.revise(Wish { full: Version { title: "Canoe", cost: 300 } }, none)
  expect request.stance_of(0) is none
}
