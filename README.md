# Spending the Common Surplus

This page runs the meeting at which a commune spends its surplus. Each member has an equal share, drawn as a
jar, and only a request's supporters pay for it. What a member doesn't spend stays theirs at the next meeting.
So a majority can't spend everyone's portion, and anyone can save up.

It runs in the browser, and nothing leaves the device. It's written in Stet, whose pages are experimental, and
has been tried only in Chromium.

## Start it

Run this in the project's folder, and open http://127.0.0.1:8080.

    stet run --watch

A first visit opens partway through an example, in which ten members began with $480 each.

1. Five members support two canoes. Press **Fund for $1,100**, and only their jars go down.
2. A $3,200 sauna comes up next. Press **The rest support**. The page says "$1,270 short".
3. Press **Switch to “Sauna stove, and we build the rest” for $780**. Birdie has only $10 and pays that,
   Fern has nothing and pays $0, and the other eight pay $96.25 each.
4. Press **Fund for $780**. The page says "$1,150 unspent of $4,800", and **Minutes** has the decision.

## Run a meeting

1. Press **Start your own**, and give the commune's name, the surplus and the members.
2. Add the requests, each with a cheaper version if it has one, and drag them into order.
3. As each comes up, tap who supports it, stands aside or objects. The jars show who would pay what.
4. Fund it, set it aside, or hold it for discussion.
5. Save a file from the menu when you finish. Next time, choose **Begin the next meeting** there.

With a keyboard, press G, and then S, A or O for each member. Each key moves on to the next, until the last.
Recording or lifting an objection takes a dialog, which moves on if it's saved, and stays put if it's cancelled.

**Funded** shows who paid, and corrects or withdraws a purchase. Earlier meetings' purchases are below today's,
and can be found by title. **Concerns** lists what's left to discuss. **Shares** has each member's account and
statement, and adds, renames and removes members. **Minutes** has today's and past meetings' minutes, to copy,
download or print.

## The rules

A rule that's *proved* holds for any members, amounts and order of events. The proofs are about the changes
that the rules make to a meeting and its book. What the page draws, says and stores is *only tested*.

The *record* is the list of decisions that a meeting's minutes are written from, and the *book* holds the past
meetings. Money that's *waiting* is leavers' savings and refunds, and the cents that wouldn't divide.

### Shares and savings

These are proved.

- Starting from scratch gives every member an exactly equal share of the surplus, and carries nothing over.
- At the next meeting, each member keeps just what they had left, as their *savings*. They also get an equal
  share of the new surplus and what was waiting. The surplus is new money alone, and may be $0.
- Changing the surplus or the members recuts the shares, and never the savings or refunds of anyone who stays.
  It's refused if someone would then have paid more than their savings, refunds and share together.
- A surplus or a refund is refused if the meeting's *total* would pass a billion dollars. That counts the
  surplus, the refunds and all that was carried over.
- Only a purchase spends anything. What a member has *left* changes only by funding, correcting, withdrawing,
  changing the surplus, adding or removing a member, or beginning the next meeting.
- No cent is lost or counted twice, over any number of meetings. The total is what the members have paid and
  what's *unspent*, which is what they have left or is waiting. The next meeting carries over what's unspent.

### Who pays

These are proved.

- A request can be funded exactly when nobody objects and its supporters can cover it, and only once. There's
  no quorum, so a member who hasn't spoken doesn't stop it.
- Only supporters pay, and only while they're members. No supporter is left out of the split, and everyone else
  keeps what they had, savings and refunds included.
- Nobody pays more than they have left, and contributions equal the cost to the cent.
- A supporter pays less than another only because they've run out, or by one odd cent, which falls on those
  with the most left.
- When supporters fall short but have something left, there's a cheaper version to offer, either the
  proposer's or one scaled down. The rules never refuse it, and they can then cover it.

It's only tested who pays an odd cent in a tie, and that the page makes its offer only while nobody objects.

### Support, objections and concerns

These are proved.

- Support comes only from a tap, "The rest support" or a resolved objection, and each records just the support
  that it names.
- Supporters are asked again if the price rises, or if an edit changes the title, even to mend a typo. That goes
  by the version that's been taken up. All else that was said carries over, so switching to a cheaper version
  keeps support, even if it was retitled first.
- An objection holds a request, even into the next meeting, until it's resolved or the request is dropped. A
  request can be dropped even over an objection. An objection's words change only if it's reworded, and go into
  the record when it ends.
- To resolve an objection, the objector supports the request or stands aside, and the record says which.
- The list of concerns has just the unresolved objections, and the reasons for standing aside from today's
  requests and purchases. Each is a present member's, in their own words. A reason holds nothing.

These are only tested.

- The queue keeps the order that it's given. A held request rejoins it at the end, once nobody objects.
- A reason for standing aside ends on "Clear", on another tap for that member, when the request is dropped, and
  at the next meeting. "Clear" ends support too.
- Unfunded requests carry over to the next meeting, at their full price.

### Adding, removing and renaming members

These are proved.

- A new member has no savings or refunds, and supports nothing, even if they were once removed.
- A member can't be removed while they object, while they have money in one of this meeting's purchases, or if
  they're the last. Anyone else can, even a saver just before the next meeting.
- A leaver's savings and refunds wait for the next surplus. The record names every leaver, even before the
  first decision.
- Renaming a member puts their new name on just the requests whose "Who's asking" had exactly the old one, in
  today's queue, purchases and record, and changes nothing else about those. So renaming Ash leaves "ash", "Ash's
  crew", titles and reasons alone. A request that has a leaver's name, or one from before an earlier release
  renamed someone, goes with whoever has that name now. A refund's purchase stays as the book has it.

These are only tested.

- Before a removal, the page says what happens to the leaver's money, and so do the minutes afterwards.
- A leaver's words stay in the minutes' entries for what was decided, and so under "Resolved", which repeats
  those entries below the list of concerns.
- A renamed member has the new name in today's minutes, their statement and Funded.

### Correcting a price

These are proved.

- One of this meeting's purchases can be corrected to the price on its receipt, as often as need be. An earlier
  meeting's can't. Saving the price that it already has changes nothing.
- The same supporters split the new price evenly and to the cent, by what they had when it was funded. What they
  have left changes by the difference. Nobody else's money changes, and no other purchase does.
- The price can't go above the one that was funded, since nobody agreed to more. For a dearer receipt, withdraw
  the purchase, edit it and fund it again.
- It can go back up that far, unless a supporter no longer has the difference, or a leaver would have to pay.
- If a cheaper version was bought, only its price changes. If the full one was, it loses a cheaper version that
  no longer costs less, until another correction makes that cheaper again.

These are only tested.

- The dialog shows who would pay what, or says why the correction can't be made.
- The minutes keep the funding as it was decided, and add the correction, with both prices and the new payments.
  Everything else uses the corrected figures.

### Withdrawing a purchase

These are proved.

- Each payer gets back exactly what they have in it, after any correction, and can spend that at once. No other
  purchase changes. A leaver's part waits, and never goes to a newcomer.
- Any purchase in the book can be withdrawn once, however late, within the limit on the total. What comes back
  is a *refund*.
- The request is set aside in today's meeting, as the version that was bought, at any corrected price, and with
  no supporters. If this meeting funded it, present members who stood aside still do, in the same words.
  Otherwise nobody has a position.

It's only tested that funding it again makes a new purchase, and that an earlier purchase comes back under the
present name of whoever had asked for it when its meeting closed.

### The record, the book and statements

These are proved.

- Until the next meeting, the record is only added to, apart from a proposer's new name. The purchases are just
  those that it says were funded and not withdrawn, with the payments that it last gave.
- Adding a meeting to the book changes none that's there. It keeps the very minutes and money that it was
  closed with, whoever is renamed later.
- Each meeting in the book follows from those before it. Its savings are what the last one left, and its refunds
  are what earlier ones paid. That's checked whenever the book is read, and the rules never make a meeting that
  fails the check.
- Every statement adds up. What a member brought to a meeting, with the lines under it, makes what they had
  left, and they bring that to the next. It ends at exactly what they have now, or $0 for a leaver.

These are only tested.

- Beginning the next meeting closes this one into the book, which lists the last to close first, whatever its
  date. Its "spent" is what a meeting had spent when it closed, even if a purchase is withdrawn later.
- Every member, present or former, has a statement, with their share and each payment and refund at each of
  their meetings. Someone renamed keeps one, and someone removed and added again has two.
- A purchase that one meeting funds and withdraws is both a payment and a refund there. A leaver's statement
  shows what went back to the commune, even a refund that came after they left.

### Refusals and questions

It's proved that a change that's refused changes nothing. A correction, the next meeting, or a change to the
surplus or the members is refused by the rules only for a reason that's given here, and is otherwise made as asked.

It's proved too that the page withdraws a purchase, or removes a member, only after a yes in a dialog. That
relies on Stet's experimental model of pages.

### What's typed

These are only tested.

- In the Members box, names are parted by a comma, a semicolon, a tab, a new line, or the word "and" alone and
  in small letters. So "Sandy", "Salt And Pepper", "Rock-and-Roll" and "Bo & Cy" are each one name. To give a
  name that has the word, add or rename a member under Shares.
- Two members' names can't differ only in case, runs of any kind of space, or invisible characters, and a name
  with nothing visible is blank. A name is still kept as it was typed. "Maryann" and "Mary Ann" are different,
  and so are names that differ by an accent, or by look-alike letters from another alphabet.
- Amounts are in dollars, up to a billion. A comma only marks thousands, so "12,50", "0,100" and "$00,100" are
  refused, and "1,100" is $1,100 even if $1.10 was meant.
- A form changes only what was edited.

### What's shown

These are only tested, as are all the figures, lists, dates and minutes that the page draws.

- Shares and the minutes give each member's savings, share, payments and what's left, and say what's waiting.
  They give refunds only in a meeting that has some. On a tablet, that column takes the place of "Helped to buy".
- Jars, and the bars under Funded, are all to one scale. Full is the most that any member started the meeting
  with, counting their refunds.
- More than six payers are counted, and not named, in the dialogs for withdrawing and correcting, and in an
  earlier purchase's row, which opens the list. Funded dates a withdrawal by the meeting that made it.

### Saving and Undo

These are only tested. **No proof says that the browser keeps the book,** so save a file after each meeting.

- The meeting and its book are kept in the browser, where they outlast a crash, and a file has both. If there's
  no room, the page says so. It never drops a meeting to make some, so the next one can't begin.
- The last 200 changes can be undone, even over an objection or a removal. That ends when the page is reloaded,
  or another tab makes a change, even one that it takes back.
- If another tab changes what an open dialog is about, the dialog is refused, and has to be opened again.
- Starting from scratch, or opening a file, replaces the whole meeting and the book. The page first says how
  many past meetings would go, and offers to save a file. The old book stays on the device, for Undo, until the
  book next changes after a reload.
- If what the browser kept can't be read, the page says so until the next change. That text is then kept under
  the key "common-surplus.unread", which the page has no way to open.
- If one closed meeting can't be read, nor can the book. The page says so wherever the book would show, and
  today's meeting goes on. A file then has today's meeting alone, and none can be saved while that has a refund.
- What was saved before there were savings opens with the same figures, and none. What was saved before the
  book opens with an empty one, and statements begin from its savings. A meeting that was saved with two names
  that now count as the same still opens, and both keep their shares until one is removed.

A release from before corrections can't read a meeting that has one. One from before the book drops the book
too, and can't read a meeting that has a refund. So save a file before going back to one, and reload any tab
that's still open on one.

A saved meeting is checked each time that it's read. It's refused if someone paid without supporting, or paid
more than they had, or if a purchase doesn't add up, leaves a supporter out, was made over an objection, costs
more than was agreed or is there twice. It's also refused if the record disagrees with the purchases, someone who
isn't a member has a say, a newcomer would inherit savings, or the total passes a billion dollars. A file is
refused if a meeting doesn't follow from those before it, or repeats a refund.

That doesn't catch every edit by hand. A file can be rewritten so that it agrees with itself, and a split is
only checked to be even by what it says its payers had. The first meeting's savings are taken on trust, so
the oldest meetings can be cut from a file that has no refunds. A closed meeting's minutes, and its list of what
it funded and then withdrew, aren't compared with its money.

## The code

    stet test       # runs the tests, some of them in Chromium
    stet prove      # proves the rules
    stet release    # writes the site to site/dist

Everything is in site/src, with each file's tests and style sheet beside it.

| Files | What they hold |
|-|-|
| split, purchase, correction, refund, ledger, balancing | The money, from one split to all the shares, and the proof that it adds up |
| meeting, request, offers, roster, event, concerns, refusal | The meeting's other rules |
| past, book, statement, continuity | A closed meeting, the book, a member's statement, and the proofs that span meetings |
| changes, record | The words in which claims compare before and after, and the record with the purchases |
| money, entries, calendar | What's typed, and today's date |
| wording, payers, minutes | What's written out |
| session, snapshot, screens, example | What the views read and change, what a dialog was opened on, which screen shows, and a first visit's meeting |
| store, shelf | Saving, Undo and the rule that keeps the book safe, and where closed meetings are stored |
| app and the rest | The views and their dialogs |
| fixtures, pages | The meetings that tests share, and their steps on the page |
| moves, model, walk | Random meetings, the plain model, and playing one through the page |

The ledger's functions use the words above, such as `left`, `waiting`, `unspent` and `total`. The claims have
their own definition of each, so `Ledger.waiting` is proved to equal `spec_waiting`.

The compiler checks which parts of the page can record a stance, resolve an objection, drop or fund a request,
correct a price, remove a member, begin a meeting, or store or discard a closed one. The lists are in app.stet.
They don't stop a control from putting another copy of the meeting in its place, as Undo does. Only tests show
that each control, key and question is about the right request, member and stance. No proof rules out a panic,
which would undo that one action.

Random meetings, with every kind of change, are compared with a plain model, and their written minutes and
statements are added up. One, with no book, is played through the page's controls. Other tests save a book of
sixty large meetings, and share a meeting between two tabs. They only imitate a sleeping tab. A real one and a
crash were tried by hand, the time that a tap takes was measured by hand, and the printouts were only looked at.

The page uses Stet's look, dialogs, menus, tabs, toasts, tooltips, shortcuts, combobox, icons, file button and
drop zone, data table, sortable list and undo. It leaves these out:

- A member's jar stands in place of `avatar`.
- A purchase's payers are a small bar chart and not a data table, since there's nothing to sort or filter.
- The members are typed in a plain text box. `MultiSelect` drops a repeated name without a word, and would leave
  one of two Sams with no share.
- A statement's member is chosen in a plain `<select>`, which a phone draws well, and its lines are part of a
  document and not a data table.
- Two buttons switch between today and the past, since tabs inside tabs would be confusing.
