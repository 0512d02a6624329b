# Reviews

The four bugs below have since been mended, and README.md has what the owner has decided.

## January 9, 2027, at e60187d

Two bugs, and neither is in the arithmetic. All of this was seen in Chromium or in a page test.

### Bugs

**1. Undo or Redo, in a tab that has been asleep, can lose the whole book.** It takes two tabs, and the
second has to begin the next meeting and undo that while the first is asleep.

- Input:
  1. In tab A, start from scratch with Ash, Bo, Cy and $300. All fund a Canoe at $60. Begin the next
     meeting with $30, so the book has one meeting.
  2. In A, start from scratch again, with Mo and $10. Then go to another site in that tab.
  3. In a new tab B, begin the next meeting with $90, and press Undo.
  4. In A, press the browser's Back button, and then Undo.
- Right answer: either Undo is disabled, as it is when A stays awake, or it brings back the meeting with its
  book. README.md says that changes can be undone "until the page is reloaded or another tab makes one".
- What it did: Undo is enabled, and says "Undid the last change." The meeting of Ash, Bo and Cy comes back,
  with no warning on its screen. But The book, Statements and the earlier purchases under Funded all say
  "The book that this browser kept can't be read", and still do after a reload. The first meeting's minutes
  are gone, and the Canoe can't be withdrawn.
- It doesn't need a start from scratch. In step 2, begin the next meeting with $60 and press Undo, and in
  step 4 press Redo. The book then can't be read, even its first meeting, which nobody replaced. Undo in A
  mends this one, but only before a reload.
- Both also happen if A is frozen, as a browser does to a tab in the background, in place of going to
  another site. I froze it with DevTools' `Page.setWebLifecycleState`.

**2. A removed member's reason for standing aside is still a concern, if the request was funded.**

- Input: Ash, Bo and Cy have $300.02. Ash and Bo support a Canoe at $150.01, and Cy stands aside with the
  reason "The river is low". Fund it, and then remove Cy under Shares.
- Right answer: no concerns. The owner's rule 5 in README.md says that a reason ends "when the member is
  removed". The minutes' entry for the funding should still have Cy's words.
- What it did: the Concerns tab still counts 1, and lists "Cy stands aside: The river is low", with no
  control to clear it. The minutes list it under "Concerns to discuss", after "Removed: Cy".

### For the owner to decide

README.md names each of these gaps, at least in part. I tried them, and each could hurt someone.

- **A dearer receipt is refused.** A Canoe funded at $150.01 can't be corrected to $155, though its
  supporters had $200. That leaves the long way that the ticket complains of. It's README.md's open question.
- **A meeting can be closed into a book that can't be read.** With one past meeting damaged, "Begin the next
  meeting" says only that this one "closes into the book". Its minutes then can't be read either, and a
  saved file leaves them out. Should that dialog warn, and should one bad meeting hide all the others?
- **One tap in the previous release puts the commune's data out of reach.** Given a meeting with a
  correction, that release shows a warning and the example. After a tap on the example, today's release
  shows the example too, with an empty book and no warning. The meeting is still on the device, under
  "common-surplus.unread", but the page can't open it.
- **A file that's been edited by hand can move savings.** Moving $50 from Cy to Ash is refused, but it's
  accepted once the file's "book" is deleted too. A closed meeting's minutes can also be reworded.
- **A withdrawn purchase can keep a "cheaper version" that costs more.** A $400 Sauna, with a $120 Steam
  tent as its cheaper version, is scaled down to $200, funded, corrected to $100 and withdrawn. It's set
  aside at $100, and still has the tent. At the next meeting, it's back at $400.

### What I tried, and found nothing in

- About 470 random steps through the built page, beside a model of my own: funding, correcting, both kinds
  of withdrawal, changes to the surplus and the members, next meetings and reloads. Every balance, total
  and refusal agreed.
- 100 members with 40 purchases, all corrected. A tap took about 0.1 s, and that meeting was closed, saved
  as a file and opened again.
- A billion dollars and a cent more, odd dates, and names and titles with markup, quotes and other scripts.
- Double clicks on Fund, Set aside and a dialog's button, and shortcuts pressed in a dialog.
- Two tabs that are both awake, closing, replacing and undoing meetings. Killing the browser just after a
  meeting closed. A browser with no room.
- Files that were empty, cut short, doubled, reordered or given a byte-order mark.

## January 9, 2027, again, at 8af521a

Two more bugs, and neither miscounts or loses money. I looked where the review above didn't, all in Chromium.
The code hasn't changed since that review, so its two bugs are still open.

### Bugs

**3. Going round by keyboard, the key after an objection goes to the objector again.** So the next member's
objection isn't recorded, or their support starts to lift the first one.

- Input: Ash, Bo and Cy have $300, and a $60 Canoe is on the floor. Ash and Bo object, and Cy supports it.
  1. Press G.
  2. For Ash, press O, type "No rack" and press Enter.
  3. For Bo, press O, type "It leaks" and press Enter.
  4. For Cy, press S.
- Right answer: Ash and Bo both object, each in their own words. README.md says to "press G and then S, A or
  O for each member", and neither it nor the help gives another step.
- What it did: Bo's O opens no dialog, and only moves the highlight from Ash to Bo. The letters of "It leaks"
  are then taken as stances, so Bo stands aside, with no reason. Once Ash's objection is resolved, the Canoe
  can be funded, and the minutes say "Bo stands aside."
- If Bo supports it, the S in step 3 opens "Resolve Ash's objection", with "Supports it, and helps pay"
  chosen. The keys for the other members are typed into that dialog.
- A facilitator who watches the highlight can see this, and pressing G after each objection avoids it.
  commands.tests has S open that dialog, but only for the last member, who has nobody after them.

**4. A renamed member keeps their old name on what they asked for.**

- Input: Ash, Bo and Cy have $300.02. Add a Canoe at $150.01, and pick Ash from the list under "Who's asking".
  Ash and Bo fund it. Under Shares, rename Ash to Rowan.
- Right answer: "Asked for by Rowan". README.md says that a member who's renamed "has the new name throughout
  today's minutes, their statement and Funded".
- What it did: the minutes say "Asked for by Ash. Supported by Rowan and Bo.", and Funded says "Asked for by
  Ash" too. The next meeting closes those minutes into the book, where they can't be mended. If a newcomer
  takes the old name, the request reads as theirs.

### For the owner to decide

- **A slip in a correction can be spent before it's put right.** Ash and Bo fund the ticket's Canoe, and it's
  corrected to $14 in place of $140. Before anyone notices, all three fund a $150 Kiln. Correcting the Canoe to
  $140 is then refused, as README.md says. The members have spent money that went to the shop, and the dialog
  suggests no way out.
- **With a book that can't be read, a meeting that has a refund can't be saved as a file.** I spoiled one entry
  in the browser's list of closed meetings, and got "This meeting can't be saved without its book." README.md
  names this gap. Today's balances then have no backup, just when the browser has shown that they need one.
- **Typing the members as "Ash, Bo and Cy" makes two,** one called "Bo and Cy", with $150 each of $300. That's
  how the page itself writes a list. The dialog does say "2 equal shares", but doesn't show the names.

### What I tried, and found nothing in

- About 1,800 random steps through the built page, with objections, edits, cheaper versions, drops and
  renamings, over 38 closed meetings. No objection ended without an entry in the minutes. Undo and Redo restored
  the saved meeting exactly (444 times), and the screen matched a freshly loaded tab's (456 times). Both runs'
  files were the same after being opened and saved again.
- A book of 120 meetings, each with 100 members and 30 purchases, in a 30 MB file. Opening, reloading, saving,
  withdrawing and beginning the next meeting each took about a second or less.
- Going round with S and A at full speed, on a processor slowed fourfold. Double taps on a touch screen, and
  Enter held down on Set aside.
- Dragging the queue, and its order at the next meeting. Sorting and searching earlier purchases, and then
  withdrawing one. The chosen statement, as its member is removed and brought back.
- Storage that's blocked, or full and then freed. The page said so each time, though it calls blocked storage
  "no room". A browser killed a second after two fundings, which both came back. Returning by Back to a tab,
  after another had closed the meeting.
- An evening in Virginia's time zone, a date typed key by key, malformed amounts, and titles with control
  characters or half an emoji. A phone on its side, a narrow one, and a past meeting's print layout in dark mode.
