# Spending the Common Surplus

A meeting queue for a commune's spending requests. Each member has an equal share of the surplus,
drawn as a jar, and only a request's supporters pay for it. What a member doesn't spend stays theirs at
the next meeting. So a majority can't spend everyone's portion, and anyone can save up. It runs in the
browser, and nothing leaves the device.

It's written in Stet, whose pages are experimental. This one has been tried only in Chromium.

## What the owner has decided

1. **An unspent share stays with its member.**
   - At the next meeting, each member starts with exactly what they had left (their savings), and an
     equal share of the new surplus. The surplus that's typed in is new money alone, and may be $0.
   - The cents that wouldn't divide are added to the next surplus before it's shared out.
   - Savings are spent like the rest of what a member has left.
   - Changing the surplus or the members recuts only this meeting's shares, and never the savings of
     anyone who stays. It's refused if someone would then have paid more than their savings, refunds and
     share together. A new member has no savings.
   - Shares and the minutes give each member's savings, share, payments and what's left. The total
     unspent includes everything carried over.
   - A surplus is refused if it and everything carried over or refunded would pass a billion dollars.
   - Starting from scratch carries nothing. A meeting that was saved before there were savings opens
     with the same figures, and none.
2. **Removing a member is done in the open.** The page asks first, and says what happens to their money.
   This meeting's shares are recut. The leaver's savings can't be spent in this meeting: they wait, and
   are added to the next surplus with the odd cents. Shares and the minutes show what's waiting. The
   minutes always name who was removed, with their savings, even before the first decision.
3. **Support is for the thing that was named.** If an edit changes the title of the version that's been
   taken up, even to mend a typo, its supporters are asked again, as when the price rises. Objections and
   standing aside stay. Switching to a cheaper version, or scaling down, keeps support.
4. **A request can be dropped, and a change undone, even over an objection.** A proposer may give up, and
   a facilitator may take back a slip.
5. **Withdrawing a purchase doesn't forget who stood aside.** They still stand aside, their reasons stay
   in the list of concerns, and supporters are asked again. A reason ends on "Clear", on another tap for
   that member, when the member is removed or the request is dropped, and at the next meeting.
6. **Beginning the next meeting closes this one into the book.** The book lists past meetings, last closed
   first whatever their dates. A closed meeting's minutes never change, even after a renaming.
7. **Every member, present or former, has a statement.** For each of their meetings it gives what they
   brought, their share, each payment and refund, and what they had left. A leaver's shows what went back
   to the commune, and ends at $0. Someone renamed keeps one, and someone removed and added again has two.
8. **An earlier meeting's purchase can be withdrawn, once.**
   - Each payer gets back exactly what they put in, and can spend it at once. Nothing is split again.
   - A refund counts as savings do when the surplus or the members change, and toward the billion
     dollars. A withdrawal that would pass that is refused.
   - The part of a payer who has been removed waits for the next surplus.
   - The request is set aside in today's meeting, as the version that was bought, with nobody's position.
     Funding it again makes a new purchase.
9. **The book is kept with the meeting,** in the browser and in the saved file.
   - A file is refused if a meeting's savings or refunds don't follow from the meetings before it.
   - What was saved before there was a book opens with an empty one, and statements begin from its savings.
   - Starting from scratch, or opening a file, replaces the book too. The page first says how many past
     meetings would go, and offers to save a file.
   - If the browser has no room, the page says so, and never drops a meeting to make some.
10. **A saver may be removed just before the next meeting,** since the book keeps that in view. **A cheaper
    version that's retitled before it's taken up keeps support,** since the room sees the switch.
11. **This meeting's purchases can be corrected to the price on the receipt,** and earlier ones can't.
    - The dialog shows who would pay what. If the correction can't be made, it says why.
    - The purchase is split as it would have been at that price: among the same supporters, by what they had
      when it was funded. Each one's balance changes by the difference, and no other purchase changes.
    - It can be corrected again, or undone. Saving the price that it already has changes nothing.
    - The minutes keep the funding as it was decided, and add the correction, with both prices and the new
      payments. Everything else uses the corrected figures.
    - Withdrawing it, now or later, returns what each member has in it. The request is set aside at the
      corrected price, without any cheaper version that's no longer cheaper.
12. **A correction may not go above the price that was funded,** since nobody agreed to more. A dearer receipt
    means withdrawing the purchase, editing it and funding it again, as the dialog says.

Shares are exactly equal, and there's no quorum.

## Using it

The page opens on an example. **Start your own** asks for the surplus and the members.

1. Add the requests, each with a cheaper version if it has one. Drag them into order.
2. As each comes up, tap who supports it, stands aside or objects. The jars show who would pay what.
   With a keyboard, press G and then S, A or O for each member. Each key moves on to the next, until the last.
   Recording or lifting an objection takes a dialog, which moves on when it's saved, and stays put if it's cancelled.
3. Fund it, set it aside, or hold it for discussion. If its supporters fall short, the page offers
   the cheaper version, or one scaled down to what they have.
4. **Funded** shows who paid, and can correct a purchase's price or withdraw it. **Concerns** lists what's
   left to discuss. **Shares** has each member's account, and **Minutes** can be copied, downloaded or printed.
5. The past is inside the same tabs. **Minutes** has **The book**, **Shares** has **Statements**, and
   **Funded** goes on to earlier meetings' purchases, which can be found by title and withdrawn.

The last 200 changes can be undone, until the page is reloaded or another tab makes one, even one that it
takes back. The meeting and its book are kept in the browser, where they outlast a crash. The menu saves them
as a file, or begins the next meeting.
If another tab changes what an open dialog is about, the dialog is refused, and has to be opened again.

### What's typed

- **In the Members box, the word "and" parts names,** as a comma, a semicolon, a tab or a new line does. That's
  only in small letters and standing alone, so "Sandy", "Salt And Pepper", "Rock-and-Roll" and "Bo & Cy" are each
  one name. A name that has the word can be given under Shares, by adding or renaming a member.
- **Two members can't have names that differ only in case, runs of spaces or invisible characters,** such as a
  zero-width space. Any run of spaces, of any kind, counts as one, and a name with nothing visible is blank.
  A name is still kept as it was typed. "Maryann" and "Mary Ann" are different, and so are names that differ
  by an accent, or by look-alike letters from another alphabet. A meeting that was saved with two such names
  still opens, and both keep their shares until one is removed.
- **An amount that has a comma and begins with 0 is refused,** as "0,100" and "$00,100" are. A comma only ever
  marks thousands, so "12,50" is refused too, but "1,100" is $1,100 even if $1.10 was meant.

## The rules

### What's proved

These hold for any members, amounts and order of events. They're about the changes that the rules make to a
meeting and its book. The screen, the browser's storage and Undo are only tested, as the next part says.

A meeting's *record* is the list of decisions that its minutes are written from. Money that's *waiting* is
leavers' savings and refunds, and the cents that wouldn't divide.

#### Shares and savings

- **Starting from scratch gives every member an equal share** of the whole surplus, and nothing else.
- **Each member keeps exactly what they had left** at the next meeting, and gets an equal share of the
  new surplus and what was waiting. Changing the surplus or the members never changes the savings of anyone
  who stays, and a new member has none.
- **Only a purchase spends anything.** A balance changes only by funding, correcting, withdrawing, changing
  the surplus, adding or removing a member, or beginning the next meeting.
- **No cent is lost or counted twice, over any number of meetings.** What's spent is what the members have
  paid, and what's unspent is what they have left or is waiting. Together they make up the surplus, the
  refunds and what was carried over. The next meeting carries over just what was unspent.

#### Who pays

- **A request can be funded exactly when nobody objects and its supporters can cover it,** and can't
  be paid for twice.
- **Only supporters pay,** and only while they're members. No supporter is left out of the split, and
  everyone else keeps what they had. So a member's savings and refunds are spent only on what they supported.
- **Nobody pays more than they have left,** even if the surplus or the members change later.
- **Contributions equal the cost to the cent.**
- **A cost is spread as evenly as it can be.** A supporter pays less than another only because they've
  run out, or by one odd cent, which falls on those with the most left.
- **When supporters fall short but have something left, there's a cheaper version to offer.** The rules
  never refuse it, and they can then cover it.

#### Support and objections

- **Support comes only from a tap, "The rest support" or a resolved objection,** and each records just
  the support that it names. A new member supports nothing.
- **Supporters are asked again if the price rises, or if an edit changes the title.** That goes by the
  version that's been taken up. After any other edit or change of version, all that was said carries over.
- **An unresolved objection holds a request,** even into the next meeting, until it's resolved or the request
  is dropped. Its words change only if that objection is reworded, and go into the record when it ends.
- **Every unresolved objection is in the list of concerns,** in its own words, and the list has no
  other objection.
- **The list of concerns has only what present members have said.** It has each reason for standing aside that
  they have on today's requests and purchases, in their words, and no other.

#### Correcting and withdrawing

- **A correction's contributions equal the corrected price to the cent, and it changes no other purchase.**
  The same supporters split it evenly, by what they had when it was funded. Their balances change by the
  difference, and nobody else's does.
- **A correction never goes above the price that was funded.** Saving the price that a purchase already has
  changes nothing.
- **Withdrawing a purchase returns exactly what each member has in it,** after any correction, and changes
  no other purchase. A leaver's part waits, and never goes to a newcomer.
- **A purchase is refunded once at most, however late.** Any in the book can be withdrawn, unless it has been
  already, or the refund would take the meeting's money past a billion dollars.
- **A withdrawn request is set aside with no supporters,** as the version that was bought, at any corrected
  price. If the full version was bought, it loses a cheaper one that's no longer cheaper. If this meeting
  funded it, members who stood aside still do, in the same words. Otherwise nobody has a position.

#### The record and the book

- **The record is only added to,** until the next meeting, apart from a proposer's new name. It names whoever is
  removed. The purchases are just those that it says were funded and not withdrawn, with the payments that it
  last gave.
- **Renaming a member puts their new name on just the requests that had the old one,** in today's queue,
  purchases and record, and changes nothing else about those. A refund's purchase stays as the book has it.
- **Adding a meeting to the book changes none that's there,** and keeps the very minutes and money that it
  was closed with.
- **Each meeting in the book follows from those before it:** its savings are what the last one left, and its
  refunds are what earlier ones paid. That's checked whenever the book is read, and the rules never make a
  meeting that fails the check.
- **Every statement adds up.** What a member brought to a meeting, with the lines under it, makes what they
  had left, and they bring that to the next. It ends at exactly what they have now, or $0 for a leaver.

#### Refusals

- **A change that the rules refuse changes nothing.**
- **They refuse a correction, the next meeting, or a change to the surplus or the members, only for a reason
  given here,** under "What the owner has decided", "What's typed" or "Where the brief is silent". Otherwise it's
  made as asked.

#### The page

It's proved that the page withdraws a purchase, or removes a member, only after a yes in a dialog. That relies on
Stet's experimental model of pages.

The compiler also checks which parts of the page can record a stance, resolve an objection, drop or fund a
request, correct a price, remove a member, begin a meeting, or store or discard a closed one. The lists are in
app.stet. Neither check stops a control from putting another copy of the meeting in its place, as Undo does.

### Where the proofs stop

**No proof says that the browser keeps the book.** Storing each closed meeting, listing it with the others, and
discarding only those that are no longer wanted are only tested. So save a file after each meeting.

The proofs don't rule out a panic, which would undo that one action. These are only tested too:

- that each control, and each question, is about the right request and member, and that a tap or a key records
  the stance that it names, for the member whose turn it is;
- that the page draws the figures, jars and lists that it's given, counts the concerns rightly, and offers a
  cheaper version only while nobody objects;
- the written minutes, with each leaver's name, savings and refunds, and the figures that the dialogs give;
- that a statement has every meeting, payment and refund, each with the right amount and label;
- the dates under Funded, and whose name is on an earlier purchase that comes back;
- who pays an odd cent when two supporters had the same amount left;
- reading the amounts and names that people type, which names count as the same or as blank, and that a form
  changes only what was edited;
- the order of the queue, that "Clear" clears, and that the next meeting keeps the unfunded requests
  that nobody objects to;
- saving, with a book of sixty large meetings or with no room, and opening what was saved before there
  were savings, a book or corrections;
- two tabs that share a meeting and its book, with a dialog left open in one, or with one asleep;
- Undo, opening a file and starting from scratch, which replace the whole meeting, objections and all,
  and the book.

Random meetings, with every kind of change, are compared with a plain model, and their written minutes
and statements are added up. One, with no book, is played through the page's controls. The printouts were
only looked at. The tests imitate a sleeping tab. A real one and a crash were tried by hand, and the time
that a tap takes was measured by hand.

A saved meeting is checked each time that it's read. It's refused if someone paid without supporting,
or paid more than they had, or if a purchase doesn't add up, leaves a supporter out, was
made over an objection, costs more than was agreed or is there twice, or if the record disagrees with the
purchases, or if someone who isn't a member has a say, or if a newcomer would inherit savings, or the money
passes a billion dollars.
A file is refused, too, if a meeting's savings aren't what the last one left, or if a refund isn't just what
an earlier meeting paid, or was made before.

That doesn't catch every edit by hand. A file can be rewritten so that it agrees with itself, and a split is
only checked to be even by what it says its payers had. The first meeting's savings are taken on trust, so
the oldest meetings can be cut from a file, if it has no refunds. A closed meeting's minutes, and its
list of what it funded and then withdrew, aren't compared with its money.

An earlier release can't read a meeting that has a correction. One from before the book drops the book too,
and can't read a meeting that has a refund. So save a file before going back to one, and reload any tab that's
still open on one.

If what the browser kept can't be read, the page says so until the next change. That text is then kept
under the key "common-surplus.unread", which the page has no way to open. If it's the book that can't be
read, the page says so wherever the book would show, and today's meeting goes on. A file then has today's
meeting alone, and none can be saved while that meeting has a refund.

## Where the brief is silent

- A member who hasn't spoken pays nothing and doesn't stop a request.
- To resolve an objection, the objector supports the request or stands aside, and the minutes say so.
  A held request then rejoins the end of the queue.
- A reason for standing aside is listed as a concern, but holds nothing.
- A leaver's words stay in the minutes' entries for what was decided, and so under "Resolved", which repeats
  those entries below the list of concerns.
- A withdrawn purchase is set aside. Later purchases aren't split again. Someone who stood aside, and
  has since been removed, has no say in it.
- Jars, and the bars under Funded, are all to one scale: full is the most that any member started the
  meeting with, counting their refunds. So the same amount looks the same in everyone's jar.
- Someone who's removed and then added again is a new member, with no savings. Undo brings them back
  as they were.
- A member can't be removed while they object, while they have money in one of this meeting's purchases, or if
  they're the last.
- A member who's renamed has the new name in today's minutes, their statement and Funded, and on each request of
  theirs in today's meeting, funded or not. A request is theirs if "Who's asking" has exactly their name at that
  moment, picked or typed. So renaming Ash leaves "ash", "Ash's crew", titles and reasons as they were typed.
  A request that has a leaver's name, or one from before an earlier release renamed someone, goes with whoever
  has that name now.
- An earlier purchase that's withdrawn comes back under the present name of whoever had asked for it when its
  meeting closed.
- Unfunded requests carry over to the next meeting at their full price, with their objections.
- The book's "spent" is what a meeting had spent when it closed, even if a purchase is withdrawn later.
  Funded dates a withdrawal by the meeting that made it.
- A purchase that one meeting funds and withdraws is in a statement as both a payment and a refund. A
  refund that comes after someone has left is in their statement too, going back to the commune.
- Shares and the minutes give refunds only in a meeting that has some. On a tablet, that column takes the
  place of "Helped to buy".
- More than six payers are counted, and not named, in the question for withdrawing a purchase and in the
  dialog for correcting it. An earlier purchase's row opens the list.
- A price that's been corrected can go back up, as far as the one that was funded. That's refused if a
  supporter no longer has the difference, or if someone who has been removed would have to pay.
- If it's a cheaper version that was bought, a correction changes that one's price, and the full one keeps
  its own. A cheaper version counts as cheaper while it costs less than the full one. One that a correction
  has dropped comes back if the next correction makes it cheaper again.
- With no room for a meeting in the book, the next one can't begin. A book that's been replaced stays on
  the device, for Undo, until the book next changes after a reload.
- Amounts are in dollars, up to a billion.

## The code

    stet run --watch    # serves it at http://127.0.0.1:8080
    stet test           # runs the tests, some of them in Chromium
    stet prove          # proves the rules
    stet release        # writes the site to site/dist

Everything is in site/src.

| Files | What they hold |
|-|-|
| split, purchase, correction, refund, ledger, balancing | The money: one split, purchase, correction or refund, all the shares, and the proof that they add up |
| request, offers, roster, meeting, concerns, refusal | The meeting's other rules |
| past, book, statement, continuity | A closed meeting, the book, a member's statement, and the proofs that span meetings |
| changes, record | The words in which the meeting's claims compare before and after, and the record with the purchases |
| money, entries, wording, minutes | What's typed, and what's written out |
| session, shelf, snapshot, screens, example | The page's state, with saving and Undo, where closed meetings are stored, what a dialog was opened on, and what a first visit shows |
| app and the rest | The views, with their style sheets and tests beside them |
| moves, model, walk | Tests alone: random meetings, the plain model, and playing one through the page |

The page uses Stet's look, dialogs, menus, tabs, toasts, tooltips, shortcuts, combobox, icons, file
button and drop zone, data table, sortable list and undo. It leaves out `avatar`, since a member's jar
stands in that place. A purchase's payers are a small bar chart and not a data table, since there's
nothing in it to sort or filter. The members are typed in a plain text box and not a `MultiSelect`, which
drops a repeated name without a word, and would leave one of two Sams with no share. A statement's member is
chosen in a plain `<select>`, which a phone draws well, and its lines are part of a document and not a data
table. Two buttons switch between today and the past, since tabs inside tabs would be confusing.
