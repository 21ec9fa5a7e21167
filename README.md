# Library Cards Without Paperwork

A library desk that works out the best card a person's evidence supports, counting community letters and school references as well as official documents, and lends books against that card's limit.

- **Members** see their level, the day that it would drop, and the fewest items to bring for the next one. They see their books too, with a count of overdue ones above the card, and can renew them. A visitor can work out what they'd get before making the trip.
- **Desk staff** issue a card to anyone, with just a name, record what they bring, and scan books out and back in. If a book is still out on another card, one press passes it on to the reader who is waiting. They can print a card for someone who has no email address.
- **The head librarian** defines the levels and the kinds of evidence, and sees how many people a change would affect, and how many cards it would put over their limit, before saving it. They can take back a card that went to the wrong address.

NOTES.md has the rules, and any open question.

## Limits

- We can't tell that two cards or addresses are one person's, so staff can get round the rules on their own evidence and loans. Two cards can't be joined into one.
- Whoever accepts a card's link sees its evidence and loans, and can renew those, until they're disabled or it's taken back.
- A source counts once for each kind, and goes by its name's letters and digits alone, whatever their capitals and accents.
- A longest life runs from the day of recording, so the clerk judges a paper's age.
- A card holds 2,000 items, counting expired and withdrawn ones. One that was saved with more still opens, and its items can be withdrawn.
- Evidence is never erased. An item that's recorded on the wrong card shows to that card's holder until it's withdrawn, and the reason for withdrawing it shows for good.
- A take-back's reason is kept as it's typed. If it has the closed account's address in it, the card's holder sees that for good.
- A scan can't be told from typing. It goes to a dialog, a menu or another field if that has the focus, such as Title or the desk's search. So after typing a title, press Enter before scanning.
- A scan isn't taken if the screen changes halfway through its keys. The page then quotes the part that it got.
- In a browser without CSS anchor positioning, a toast or a notice can cover the answer to Return or Renew until it's dismissed.
- There are no fines or reservations. There's no catalogue either, so a mistyped barcode is lent as another book.
- No screen shows who had a book once it's back, but the loan can stay in the store's files for a day, and in any backup that was made before then.

These faults are known, and haven't been fixed:
- Choosing a combination's evidence by keyboard can add other kinds.
- A form is refused while its preview is loading.
- The preview says that a fresh letter and an old one from its source count as one, even when the fresh one would help to keep the level.
- Keeping a level can be said to take more items than a higher level would.
- Any clerk can enable a member whom the head librarian disabled.
- The check for namesakes lists four at most, and misses a name with a word added.
- A name, a source or a title may hold a line break or an invisible character.
- A take-back shows its head librarian by name alone.
- Renew is offered even when it will be refused.

## Starting it

    ADMIN_EMAIL=you@example.com ADMIN_PASSWORD=a-long-password stet run --watch

Open http://127.0.0.1:8081 and sign in as that head librarian. On Levels, start with the suggested levels or define your own, and on Accounts, invite the desk staff. `stet run` prints the mail that it would send. It needs Node 22.15 or later, as `stet test` does.

Head librarians give out roles, and can demote or disable each other. Staff can invite members and disable them.

## What's proved, and what's only tested

The proofs take the word of Stet's store, and don't rule out a panic. They stop at the server's reply. So everything on the page is only tested, including what a scan or a button sends, and so are signing in, crashes and lost replies.

They also take on trust how three things that people type are read, which is only tested:
- **A source's name:** which names are refused, that two spellings count as one source, and that different names count as two.
- **A barcode:** which are accepted, and which book each way of typing one stands for.
- **A kind's or a level's name:** which count as the same.

Below, a clerk's own card is that of the account that they're signed in with. Nothing stops someone who has a second card or account (see Limits).

### Levels and advice
These are proved for any levels, any evidence and any day (share/ladder.stet, src/promises.stet, src/card_promises.stet and src/sources.stet):
- Everyone gets at least the basic card, and gets the best level that their saved evidence earns. What has expired or been withdrawn counts for nothing.
- More evidence never lowers a level or a borrowing limit, on that day or any other. If it leaves the level as it is, that lasts at least as long.
- While an item is valid, a second of the same kind from the same source doesn't raise the level. The two are never both shown as counting.
- A merge makes just those two sources one, and separating them straight afterwards undoes it.
- The last day at a level is exact.
- The items that are advised for a level are enough, if they're from sources that don't count yet. To keep a level, they also have to count beyond its last day.
- No fewer items would earn that level, though fewer might earn a higher one.
- Advice is never empty, and never names a kind that the desk doesn't accept.
- Borrowing never changes a level.
- The day changes at midnight in Cape Town, for any date from 1970 to 9998.

That a level or a kind is saved as the head librarian entered it is only tested. So are the previews of an item and of a change to the levels.

### What a card shows
These are proved of what the server sends (src/card_promises.stet and src/desk.stet):
- A member gets their level, its last day and the level that it then drops to. They get the advice for keeping it, for the next level, and for the higher one that takes the fewest items.
- They get all of their evidence, each item with the right status, and all of their card's take-backs. An item comes with its kind, source and expiry date just when it hasn't been withdrawn.
- They get all of their loans and no others, in order, with the overdue ones marked. They're told how many more they can borrow, or how many must come back first.
- The desk gets the same, with the card number of whoever recorded or withdrew each item, and what each withdrawn item was.
- A card's row in the desk's list has the same level, last day and number of books out, and is marked if any is overdue.

The rest of the desk's list is only tested: its search, filters, order and totals, how many books are overdue, and which cards drop soon.

### Evidence
These are proved (src/rules.stet and src/evidence.stet):
- Only staff record or withdraw evidence, and never on their own card.
- Evidence says who recorded it and on what day, and is never edited or deleted. It can be withdrawn once.
- New evidence is of a kind that's accepted, names a source, hasn't expired, and doesn't outlast its kind's longest life. It's never added to a card that has 2,000 items.
- The desk refuses to record or withdraw evidence only for those reasons, and saves just what it was given.
- Only the head librarian changes the levels, the kinds of evidence, or which sources are one.
- No level asks for a kind that the desk doesn't accept.

### Loans
These are proved (src/rules.stet and src/loans.stet):
- Only staff lend, return or pass on a book, and never to or from their own card.
- A book is never on two cards, and a scan never lends one that's out.
- A book is never lent to a card that has today's limit out, or renewed on one that has more.
- A new loan is due in 21 days, and has two renewals.
- While a book stays on a card, only a renewal changes its loan. That uses one of its renewals, and makes it due later, 21 days from that day. Its holder can renew it if it isn't overdue, and other staff even if it is.
- Lending, renewing, returning and passing on are only refused when NOTES.md says so, and change no other book's loan.
- Renewing, passing on, or returning from a card's screen only works on the loan that was shown. That it can't be mistaken for a later loan of the same book is only tested.
- A scan's refusal offers to pass the book on just when it's on another card that isn't the clerk's. That the refusal names the right card is only tested.
- The server says truly whether the loan that a refusal named has ended, and if so whether the book is now on this card, and when it's due. Passing it on is then refused with that news. That the page asks, and takes the name away, is only tested.
- A book that's passed on becomes a new loan on the new card, with the title that was sent. If that's refused, no loan changes.
- The answer to a return, or to passing a book on, says truly whose it was and whether it was late.
- A card keeps its books and their due dates when it drops, is put online or is taken back.

### Cards and accounts
These are proved (src/rules.stet, src/people.stet and src/holders.stet):
- A card is never removed, and keeps the day that it was issued. Only staff change it, and never their own.
- An invitation is for a new card in that person's name, or for the card that the desk chose.
- Only a head librarian takes a card back. That closes just the account that they were shown, which has to be that card's.
- An account isn't closed in that way if it's staff, hasn't accepted its invitation, or has recorded or withdrawn evidence or taken a card back.
- The card then lists who took it back, the day and the reason, and that's never edited or deleted. It loses nothing else, and no other card changes.

These are checked each time, and a change that breaks one saves nothing:
- A desk card only gains an account by a new invitation. A card only loses its account once that has really been removed, by a take-back or by withdrawing the invitation.
- Whoever joins gets a card, and sending an invitation again makes no new account.
- Only the head librarian gives out the roles of staff and head librarian. Whoever runs the server can also add a head librarian, by ADMIN_EMAIL.
- A source is only merged into one that isn't itself merged into another.
- No kind or level is given another's name.

The compiler checks that a password is only reset by a mailed link, that nobody's address is changed, and that only a take-back removes an account that has been used (src/main.stet).

It's only tested that a closed account's sessions, password and links stop working, that a fair take-back isn't refused, and which accounts staff may disable or withdraw.

### Privacy
These are proved (src/access.stet, src/privacy.stet and src/loans.stet):
- A member's request can only open their own evidence and loans. This doesn't cover which card a barcode is out on, or how many items a card has, which the server can look up without opening them.
- Nobody else's evidence or loans make any difference to what a member is sent about their card, or to whether that's refused. This leaves out the order of their own items, and how long the reply takes. A merge isn't hidden, since it can change their level.
- A member who tries to renew another's loan gets the same refusal as for one that doesn't exist.

These are only tested:
- No other reply gives away another's evidence or loans. Neither holder of a book that's passed on can tell who the other is.
- No other reply tells a member what a withdrawn item was, and a printed card leaves that out.
- A member isn't sent the staff's card numbers, a closed account's address or another card's take-backs.
- An answer about a book shows on no other screen, nor once the session has ended.
- The desk's browser stores nothing from the forms for recording, withdrawing, taking back, lending and returning.
- No saved row or log line has a returned book's barcode or title.

### Tests
src/model.tests compares the server with a plain model, on generated days at the desk and weeks of lending. src/scan_order.tests does the same for the page's scans and presses, across screens on a slow line. src/list_answers.tests does it for which answers to Return and Renew stay, and checks in Chromium that the latest is in sight, on phones and at the desk. src/access.tests has outsiders try every route, and searches for a request that breaks a rule. The search can't follow a mailed link, so choosing a password by one and taking a card back are left to scenes. Scenes also cover lost replies, crashes and people who act at once. src/old_data.tests starts on a library from before loans, with a card that has too many items and with shared names. test/real_browser.py works at the desk in Chromium, with a real double click and a slow line. test/large_library.py times the calls that read every card, with 6,000 cards, 12,000 books out, and one card that has 2,000 items and 999 books. A loan, a return, passing a book on and the desk's list each have to take under a second there. slow/largest_library.sh, which the gate doesn't run, does the same with 15,000 cards and 30,000 books. A card that was saved with 20,000 items was timed by hand: it adds over a second to the desk's list, and takes about 15 seconds to show, most of them in the browser.

## The code

src/ is the server. Start with state.stet, rules.stet and access.stet. site/src/ is the page, and share/ is used by both.

The page uses Stet's look, tables, dialogs, menus, toasts and comboboxes. A card's books are a plain list, like its evidence, since their order is fixed. An answer about a book isn't a toast, which would follow the clerk to the next person's card and stay in sight after a session ends. Only the notice that something failed on another screen is one. Scans aren't caught by widgets/shortcuts, which is for fixed keys. It leaves out extra/sortable, since a level's limit decides its place, and MultiSelect, since a combination can ask for one kind twice.

## Putting it online
Stet's pages are experimental.

For a hosting service, run `stet release --verify --target x86_64-linux-gnu` and then `stet deploy docker`, which adds a Dockerfile and out/backup. Ship everything in out/, and give it these settings. `stet doc DEPLOY BACKUPS` has the rest.
- HOST=0.0.0.0 serves other machines, and PORT is 8080 by default. HOSTS lists the names that people call it by, separated by commas, such as notes.example.com or a router's nas.lan or nas.fritz.box. The server refuses any other, apart from an address or a local name such as localhost.
- STET_BEHIND_PROXY=https says that a proxy in front of it handles TLS. With no proxy, as on a local network, set it to `none`. Passwords and cookies then travel unencrypted.
- DATA is the folder that it saves in, which has to be on a disk that lasts. After the first start, set DATA_THERE=1, so that it won't start empty if that disk is missing. Back it up with `out/backup --from FOLDER --to NEW_FOLDER`, and never with cp.
- ADMIN_EMAIL and ADMIN_PASSWORD add a head librarian. Use an address that's yours, since its mail can reset the password. Any new address adds another head librarian, even while the first can still sign in.
- SMTP is the mail relay's HOST:PORT, and SMTP_LOGIN is user:password@HOST if it needs a login. MAIL_FROM is the sender's address, and SITE_URL is where a mail's links lead. Without these, the desk still works, but nobody can join, be invited or reset a password.

A new build tests the saved rows before it serves. If it makes sources' keys in another way, as it might after Stet is upgraded, it won't start until the saved keys are upgraded too, since one source could then count twice. `stet doc STORE-RULES.invariants` has a way round that in an emergency.

Once a card has been taken back, a build from before take-backs won't start on the data. Nor will one from before loans, while any book is out.
