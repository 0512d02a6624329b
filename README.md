# Spending the Common Surplus

A meeting queue for a commune's spending requests. Each member has an equal share of the surplus,
drawn as a jar, and only a request's supporters pay for it. So a majority can't spend everyone's
portion. It runs in the browser, and nothing leaves the device.

It's written in Stet, whose pages are experimental. This one has been tried only in Chromium.

## Using it

The page opens on an example. **Start your own** asks for the surplus and the members.

1. Add the requests, each with a cheaper version if it has one. Drag them into order.
2. As each comes up, tap who supports it, stands aside or objects. The jars show who would pay what.
   With a keyboard, press G and then S, A or O for each member.
3. Fund it, set it aside, or hold it for discussion. If its supporters fall short, the page offers
   the cheaper version, or one scaled down to what they have.
4. **Funded** shows who paid, and can withdraw a purchase. **Concerns** lists what's left to discuss.
   **Shares** has each member's account, and **Minutes** can be copied, downloaded or printed.

The last 200 changes can be undone, until the page is reloaded or another tab makes one. The meeting is
kept in the browser, and the menu saves it as a file or begins the next one.

## The rules

These are proved, for any members, amounts and order of events:

- **Only supporters pay.** Funding a request leaves everyone else's share as it was.
- **Nobody pays more than they have left,** even if the surplus or the members change later.
- **Contributions equal the cost to the cent.** Every cent of the surplus is in a share, was spent on
  a purchase, or is one of the few that wouldn't divide.
- **A cost is spread as evenly as it can be.** A supporter pays less than another only because they've
  run out, or by one odd cent, which falls on those with the most left.
- **A request can be funded exactly when nobody objects and its supporters can cover it,** and can't
  be paid for twice. A refusal to fund changes nothing.
- **An unresolved objection holds a request.** It outlasts every change to the meeting, and carries
  into the next one, until it's resolved or the request is dropped. Only funding spends anything.
- **Withdrawing a purchase returns exactly what each member put in,** and leaves the others alone.
- **When supporters fall short but have something left, a cheaper version is offered** that they can
  afford.
- **Changing a request's price or version never leaves anyone supporting a higher price.**

The proofs are about the rules, and not the screen. These are only tested: that each button acts on
the right request and member, that a request's cost is that of the version that's shown, the
figures, jars and lists on the page, the minutes, reading the amounts that people type, the order of the
queue, and saving. So are Undo, opening a file and starting from scratch, which replace the whole
meeting, objections and all. A saved meeting is checked as it's read, and is refused if its payments
break the rules. The printout was only looked at.

## Where the brief is silent

- Shares are exactly equal. Cents that won't divide belong to nobody, and aren't spent.
- A member who hasn't spoken pays nothing and doesn't stop a request. There's no quorum.
- Support carries over to a cheaper version. If a price goes up, supporters are asked again.
- To resolve an objection, the objector supports the request or stands aside, and the minutes say so.
  A held request then rejoins the end of the queue.
- A reason for standing aside is listed as a concern, but holds nothing.
- A withdrawn purchase is set aside. Later purchases aren't split again.
- The surplus and the members can change during a meeting, unless a share would fall below what
  someone has paid. A member can't be removed while they object, or if they've paid for a purchase.
- The next meeting shares out a new surplus equally. Unfunded requests and objections carry over, but
  balances, reservations and the minutes don't, and earlier purchases can no longer be withdrawn.
- Amounts are in dollars, up to a billion.

## The code

    stet run --watch    # serves it at http://127.0.0.1:8080
    stet test           # runs the tests, some of them in Chromium
    stet prove          # proves the rules
    stet release        # writes the site to site/dist

Everything is in site/src.

| Files | What they hold |
|-|-|
| split, purchase, ledger, books | The money: one split, one purchase, all the shares, and the proof that they add up |
| request, offers, roster, meeting, concerns, refusal | The meeting's other rules |
| money, entries, wording, minutes | What's typed, and what's written out |
| session, screens, example | The page's state, with saving and Undo, and what a first visit shows |
| app and the rest | The views, with their style sheets and tests beside them |

The page uses Stet's look, dialogs, menus, tabs, toasts, tooltips, shortcuts, combobox, icons, file
button and drop zone, data table, sortable list and undo. It leaves out `avatar`, since a member's jar
stands in that place. A purchase's payers are a small bar chart and not a data table, since there's
nothing in it to sort or filter.
