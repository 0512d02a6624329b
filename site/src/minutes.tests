import ./fixtures { ash, bo, canoe, cy, kiln, object, sauna, small_meeting, support, wish }
import ./request { Position, Version, Wish }

test "the minutes give every kind of decision, and then how things stand" {
  var meeting = small_meeting()
  meeting.propose(Wish { ..wish("Banjo", 5000), proposer: "Cy" })
  meeting.propose(wish("Goat", 8000))
  (banjo, goat) = (4, 5)

  support(edit meeting, canoe, [bo, ash])
  meeting.fund(canoe)
  object(edit meeting, kiln, cy, "Smoke")
  meeting.put_off(kiln)
  support(edit meeting, sauna, [ash, cy])
  meeting.mark(sauna, bo, Position { stance: :stands_aside, reason: "Too hot!" })
  meeting.choose(sauna, Version { title: "Steam tent", cost: 12_000 })
  meeting.fund(sauna)
  meeting.put_off(banjo)
  meeting.resolve(kiln, cy, "A taller chimney", false)
  object(edit meeting, goat, ash, "")
  meeting.drop(goat)
  object(edit meeting, banjo, bo, "Noise")
  meeting.withdraw(canoe)

  expect write_minutes(meeting, "January 8, 2027").as_text() == """
    Elm Farm: minutes of the surplus meeting
    January 8, 2027

    $300.02 makes 3 equal shares of $100, with $0.02 that won't divide. Of the surplus, $120 is spent and $180.02 is left.

    What was decided
    1. Funded: Canoe, $150.01
       Supported by Ash and Bo.
       Paid: Ash $75.01 and Bo $75.
    2. Held: Kiln, $90
       Cy objects: Smoke.
    3. Funded: Steam tent, $120
       In place of “Sauna” at $400.
       Supported by Ash and Cy.
       Bo stands aside: Too hot!
       Paid: Ash $24.99 and Cy $95.01.
    4. Set aside: Banjo, $50
       Asked for by Cy.
    5. Objection resolved: Kiln
       Cy lifted their objection, and stood aside. The concern: Smoke. What settled it: A taller chimney.
    6. Dropped: Goat, $80
       Ash objects.
    7. Withdrawn: Canoe, $150.01
       Returned: Ash $75.01 and Bo $75.

    Funded requests
    - Steam tent, $120

    Concerns to discuss
    - Banjo, $50
      Bo objects: Noise.
    - Steam tent, $120
      Bo stands aside: Too hot!

    Still in the queue
    - Kiln, $90

    What each member has left
    - Ash: $75.01
    - Bo: $100
    - Cy: $4.99

    """
}

test "a change to the shares is in the minutes once anything has been decided" {
  var meeting = small_meeting()
  meeting.add_member("Di")
  meeting.put_off(canoe)
  meeting.add_member("Ed")
  expect write_minutes(meeting, "").sections[0].entries.map(entry => entry.headline)
    == ["Set aside: Canoe, $150.01", "Each share changed from $75 to $60"]
}
