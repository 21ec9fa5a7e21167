# Library Cards Without Paperwork

A library desk that works out the best card a person's evidence supports, counting community letters and school references as well as official documents, and lends books against that card's limit.

- **Members** see their level, the day that it would drop, and the fewest items to bring for the next one. They see their books too, with a count of overdue ones above the card, and can renew them. A visitor can work out what they'd get before making the trip.
- **Desk staff** issue a card to anyone, with just a name, record what they bring, and scan books out and back in. If a book is still out on another card, one press passes it on to the reader who is waiting. They can print a card for someone who has no email address.
- **The head librarian** defines the levels and the kinds of evidence, and sees how many people a change would affect, and how many cards it would put over their limit, before saving it. They can take back a card that went to the wrong address.

NOTES.md has the rules, and any open question.

## Limits

- We can't tell that two cards or addresses are one person's, so staff can get round the rules on their own evidence and loans.
- Whoever accepts a card's link sees its evidence and loans, and can renew those, until they're disabled or it's taken back.
- A source counts once for each kind, and goes by its name's letters and digits alone.
- A longest life runs from the day of recording, so the clerk judges a paper's age.
- Evidence is never erased.
- A take-back's reason is kept as it's typed. If it has the closed account's address in it, the card's holder sees that for good.
- There's no catalogue, so a mistyped barcode is lent as another book.
- No screen shows who had a book once it's back, but the loan can stay in the store's files for a day, and in any backup that was made before then.

## Starting it

    ADMIN_EMAIL=you@example.com ADMIN_PASSWORD=a-long-password stet run --watch

Open http://127.0.0.1:8081 and sign in as that head librarian. On Levels, start with the suggested levels or define your own, and on Accounts, invite the desk staff. `stet run` prints the mail that it would send. It needs Node 22.15 or later, as `stet test` does.

Head librarians give out roles, and can demote or disable each other. Staff can invite members and disable them.

## What's proved, and what's only tested

The proofs take the word of Stet's store, and don't rule out a panic. They stop at the server's reply, so everything on the page is only tested, and so is signing in.

### Cards
These are proved for any levels, any evidence and any day (share/ladder.stet, src/promises.stet, src/card_promises.stet and src/desk.stet):
- Everyone gets at least the basic card, and gets the best level that their saved evidence earns. What has expired or been withdrawn counts for nothing.
- More evidence never lowers a level or a borrowing limit, on that day or any other. If it leaves the level as it is, that lasts at least as long.
- A second item of one kind from one source adds nothing while the first is valid, and two such items are never both shown as counting. A merge makes just those two sources one, and separating straight afterwards undoes it.
- The last day at a level is exact.
- The items that are advised for a level are enough, if they're from sources that don't count yet, and no fewer would earn that level. To keep a level, they also have to count beyond its last day. Advice is never empty, and never names a kind that the desk doesn't accept.
- A member's report has that level, that last day, the level after it, and the advice for keeping today's level, for the next one and for the closest one. It lists all of their items as they're saved, each with the right status, and all of their card's take-backs. It lists just their loans, in order, with the overdue ones marked, and has how many more they can borrow or how many must come back first. The desk gets the same report, with the card number of whoever recorded or withdrew each item, and the row that's made for its list has the same level, last day and number of books out, and is marked if any is overdue.
- A level is the same whatever has been borrowed.
- The day changes at midnight in Cape Town, for any date from 1970 to 9998.

A source goes by a key that's made from its name. That two spellings get one key is only tested. So are putting the desk's list together, with its search, filters, order, totals and counts of overdue books, and the previews of an item and of a change to the levels.

### Changes
It's proved that no mutation can break these (src/rules.stet):
- Only staff record or withdraw evidence, and never on the card of the account that they're signed in with. That doesn't stop someone who has a second card or account (see Limits).
- Evidence says who recorded it and on what day in Cape Town, and is never edited or deleted. It can be withdrawn once.
- New evidence is of a kind that's accepted, hasn't expired, doesn't outlast its kind's longest life, and has its own source's key.
- Evidence is never added to a card that has 2,000 items.
- Only the head librarian changes the levels, the kinds of evidence, or which sources are one.
- No level asks for a kind that the desk doesn't accept.
- A card is never removed, keeps the day that it was issued, and is only changed by staff other than its holder.
- A take-back is only listed by a head librarian, as the card leaves its account. It says who and on what day, and is never edited or deleted.
- Only staff lend, return or pass on a book, and never to or from the card of the account that they're signed in with.
- A book is never lent to a card that has today's limit out, or renewed on one that has more.
- A new loan is due in 21 days, and has two renewals, and that goes for a book that's passed on from another card. While a book stays on a card, its loan only changes by a renewal, which uses one that's left and makes it due later, 21 days from that day. A renewal is by other staff, or by its holder if it isn't overdue.
- No loan changes along with a card, its evidence, the sources or the levels. So borrowing changes no level, and a card that drops, is put online or is taken back keeps its books and their due dates.

It's also proved that the desk doesn't refuse to record or withdraw evidence when it may, and saves just what it was given (src/evidence.stet).

It's proved that a loan, a renewal or a return is only refused when NOTES.md says so, and changes just that book's loan (src/loans.stet). A scan never lends a book that's out. A renewal or a return that names a loan is refused unless the book's present loan has that id, and a return says truly whose the book was and whether it was late. Loans are saved by barcode, so no book can be on two cards. That two ways of typing a barcode come to the same one, that a later loan gets a new id, and that a refusal names the right card, are only tested.

It's proved that passing a book on only works if the book's present loan is the one that was named, it's on another card, neither card is the clerk's, and the new one has room, and that it then always works (src/loans.stet). The book is then on the new card with the title that was sent, and the reply says truly when it's due, whose it was and whether it was late. No other book's loan changes, and none does if it's refused. A scan's refusal offers this just when the book is on another card that isn't the clerk's, and then has the present loan's id. The button, the title that it sends, and what a crash or a lost reply does, are only tested.

It's proved that a take-back is only made by a head librarian, and closes just the account that they named, which is that card's. That account has accepted its invitation, isn't staff, and isn't named on any card. The card lists the take-back with the reason that was given, and loses nothing else, and no other card or evidence changes (src/holders.stet). That the account has gone is checked on every call. That its sessions, password and links stop working, and that a fair take-back isn't refused, are only tested.

These are checked on every save, and a change that breaks one saves nothing:
- A card never moves to or from an account that's in use. The three mutations that move one check what the accounts library did, and it's proved that no other breaks this.
- Whoever makes a change has a card, which covers joining. It's proved that an invitation is for a new card in that person's name, or for the card that the desk chose. That sending one again makes no new account is checked on every call.
- Only the head librarian gives out the roles of staff and head librarian.
- A source is only merged into one that stands by itself.
- No kind or level is given another's name. Which names count as the same is only tested.

The compiler checks that no route sets someone's password other than by a mailed link or changes their address, and that only a take-back removes an account that has been used (src/main.stet).

Which accounts staff may disable or withdraw is only tested.

### Privacy
Saved evidence and loans can only be opened by the rules and by four functions in src/access.stet. The two that a member can reach are proved to open only their own, and the others need a member of staff. Which card a barcode is out on isn't sealed in that way, since the desk looks books up by it. It's proved that nobody else's evidence or loans make any difference to a member's report, or to whether it's refused (src/privacy.stet). That leaves out the order of their own items, and how long the reply takes. A merge isn't hidden, since it can change their level. It's also proved that a member who tries to renew another's loan gets the same refusal as for one that doesn't exist. That no other reply gives anything away is only tested. So is that neither holder of a book that's passed on can tell who the other is, that a member isn't sent the staff's card numbers, a closed account's address or another card's take-backs, that the desk's browser stores nothing from the forms for recording, withdrawing, taking back, lending and returning, and that no saved row or log line has a returned book's barcode or title.

### Tests
src/model.tests compares the server with a plain model, on generated days at the desk and weeks of lending. src/access.tests has outsiders try every route, and searches for a request that breaks a rule. The search can't follow a mailed link, so choosing a password by one and taking a card back are left to scenes. Scenes also cover lost replies, crashes and people who act at once. src/old_data.tests starts on a library from before loans, with a card that has too many items and with shared names. test/large_library.py times the calls that read every card, with 6,000 cards, 12,000 books out, and one card that has 2,000 items and 999 books. A loan, a return, passing a book on and the desk's list each have to take under a second there. slow/largest_library.sh, which the gate doesn't run, does the same with 15,000 cards and 30,000 books. A card that was saved with 20,000 items was timed by hand: it adds over a second to the desk's list, and takes about 15 seconds to show, most of them in the browser.

## The code

src/ is the server. Start with state.stet, rules.stet and access.stet. site/src/ is the page, and share/ is used by both.

The page uses Stet's look, tables, dialogs, menus, toasts and comboboxes. A card's books are a plain list, like its evidence, since their order is fixed. The answers to scans aren't toasts, which would follow the clerk to the next person's card and stay in sight after a session ends. It leaves out extra/sortable, since a level's limit decides its place, and MultiSelect, since a combination can ask for one kind twice.

## Putting it online
Stet's pages are experimental.

For a hosting service, run `stet release --verify --target x86_64-linux-gnu` and then `stet deploy docker`, which adds a Dockerfile and out/backup. Ship everything in out/, and give it these settings. `stet doc DEPLOY BACKUPS` has the rest.
- HOST=0.0.0.0 serves other machines, and PORT is 8080 by default. HOSTS lists the names that people call it by, separated by commas, such as notes.example.com or a router's nas.lan or nas.fritz.box. The server refuses any other, apart from an address or a local name such as localhost.
- STET_BEHIND_PROXY=https says that a proxy in front of it handles TLS. With no proxy, as on a local network, set it to `none`. Passwords and cookies then travel unencrypted.
- DATA is the folder that it saves in, which has to be on a disk that lasts. After the first start, set DATA_THERE=1, so that it won't start empty if that disk is missing. Back it up with `out/backup --from FOLDER --to NEW_FOLDER`, and never with cp.
- ADMIN_EMAIL and ADMIN_PASSWORD add a head librarian. Use an address that's yours, since its mail can reset the password. If no head librarian can sign in, a new address adds another.
- SMTP is the mail relay's HOST:PORT, and SMTP_LOGIN is user:password@HOST if it needs a login. MAIL_FROM is the sender's address, and SITE_URL is where a mail's links lead. Without these, the desk still works, but nobody can join, be invited or reset a password.

A new build tests the saved rows before it serves. If it makes sources' keys in another way, as it might after Stet is upgraded, it won't start until the saved keys are upgraded too, since one source could then count twice. `stet doc STORE-RULES.invariants` has a way round that in an emergency.

Once a card has been taken back, a build from before take-backs won't start on the data. Nor will one from before loans, while any book is out.
