# Library Cards Without Paperwork

Many people at a Cape Town township library have no utility bill to prove an address. This web app works out the best library card that a person's evidence supports, counting community letters and school references as well as official documents. It then lends books against that card's limit.

- **Members** see their level, the day that it would drop, and the fewest items to bring for the next one. They also see their books, and can renew them. A visitor can work out what card they'd get.
- **Desk staff** issue a card to anyone, with just a name, record what they bring, and scan books out and back in. They can print a card for someone who has no email address, and can invite and disable members.
- **The head librarian** defines the levels and the kinds of evidence, and sees how many people a change would affect before saving it. They can take back a card that went to the wrong address. Head librarians give out roles, and can demote or disable each other.

## From an empty library to a first loan

You need Stet, and Node 22.15 or later. Start the server in this folder:

    ADMIN_EMAIL=you@example.com ADMIN_PASSWORD=a-long-password stet run --watch

1. Open http://127.0.0.1:8081, and sign in with that address and password. You are the head librarian.
2. Open **Levels**, and press **Start with the suggested levels**.
3. Open **Desk**, press **New card**, type `Thandi`, and press **Issue the card**. Her card is Basic, which lets her borrow 2 books at a time.
4. Press **Record evidence**, choose **Community letter**, and type `St Mary's` as the source. Leave the expiry date that the form suggests, which is a year from today. When the form says what the letter will do, press **Record**.
5. Record another letter in the same way, from `st marys`. Her card is still Basic, and this letter is marked "Same source, counted once".
6. Record a third, from `Ward 8`. She now has letters from two sources, so her card says "Community until" and their expiry date.
7. Scan a book, or type `B001` in **Barcode to lend** and press Enter. The screen says "B001 is lent, and due on" the day three weeks from today, and "1 of 5 out. This card can borrow 4 more."

To take the book back, press its **Return** button, or scan it on **Desk**. To add desk staff, invite them on **Accounts**. While you try it this way, mail is printed in the terminal instead of being sent.

## What's proved, and what's only tested

A rule that's proved has been shown to hold for every input, by `stet prove`. One that's tested has been tried on examples, by `stet test`. The proofs are about the server. They trust Stet's store, and don't rule out a crash.

### Proved
**Levels and advice** (src/promises.stet and src/card_promises.stet)
- Everyone gets at least the basic card, and gets the best level that their saved evidence earns. Expired and withdrawn items count for nothing.
- More evidence never lowers a level or a limit, and borrowing never changes one.
- Two items of one kind from one source count as one.
- The last day at a level is exact. Days end at midnight in Cape Town, for any date from 1970 to 9998.
- The items that are advised for a level are enough, if they come from sources that don't count yet and are valid on the day that they're needed. No fewer would earn that level, and the desk accepts them all.
- The report that a member or the desk gets on a card matches its saved evidence, loans and take-backs.

**Evidence** (src/rules.stet and src/evidence.stet)
- Only staff record or withdraw evidence, and never on the card that they're signed in with.
- Evidence is saved as it was given, with who recorded it and when. It can be withdrawn once, and is never edited or deleted.
- New evidence is taken just when its kind is accepted, it names a source, its expiry date is allowed and the card has room.
- Only a head librarian changes the levels, the kinds of evidence or which sources are one.

**Loans** (src/rules.stet and src/loans.stet)
- Only staff lend, return or pass on a book, and never to or from the card that they're signed in with.
- A book is never on two cards, and is never lent to a card that has its limit out. One that's passed on moves, or nothing changes.
- A loan is due in 21 days. It can be renewed twice at most, each time to 21 days from that day.
- Lending, renewing, returning and passing on are only refused when NOTES.md says so, and change no other book's loan.
- A card keeps its books when it drops, is put online or is taken back.

**Cards and privacy** (src/rules.stet, src/holders.stet, src/access.stet and src/privacy.stet)
- A card is never removed, and only other staff change it. An invitation opens a new card, or the one that the desk chose.
- Only a head librarian takes a card back. That closes just the account that they were shown, and the card lists it and loses nothing else.
- A member's request can only open their own evidence and loans, though the server can count a card's items or find a book's card without opening any.
- Other people's evidence and loans make no difference to what a member is sent about their card. This leaves out the order of their items, and how long the reply takes.
- A member's card is sent without the kind, source or expiry date of any withdrawn item.

The compiler also checks that a password is only reset by a mailed link, and that nobody's address is changed (src/main.stet).

### Checked on every change
A change that breaks one of these saves nothing.
- Whoever joins gets a card. A desk card only gains an account by a new invitation, and a card only loses its account once that has been removed.
- Only a head librarian, or whoever runs the server, gives out the roles of staff and head librarian.
- No kind or level is given another's name, and no source is merged into one that is itself merged.

### Only tested
- Everything on the page is only tested, including what a scan or a button sends, and what the browser keeps.
- How typed text is read is only tested: which spellings are one source, one barcode or one name. The proofs take that on trust.
- The previews are only tested, and so are the search, order and counts in the desk's list.
- It's only tested that a level or a kind is saved as it was entered, and that a loan can't be mistaken for a later one of the same book.
- Accounts are mostly only tested: signing in, mail, whom staff may disable, that a fair take-back isn't refused, and that a closed account stops working.
- The rest of privacy is only tested: that no other reply gives away someone's evidence or loans, and that no saved row or log line names a returned book.
- Tests cover crashes, lost replies, people who act at once, and opening an older library.
- Speed is measured with 6,000 cards and 12,000 books out, where a loan, a return and the desk's list each have to take under a second. slow/largest_library.sh does the same with 15,000 cards.

## Limits
- We can't tell that two cards or addresses are one person's, so staff can get round the rules on their own evidence and loans. Two cards can't be joined into one.
- Whoever accepts a card's link sees its evidence and loans, and can renew those, until they're disabled or it's taken back.
- A source counts once for each kind, and goes by its name's letters and digits alone, whatever their capitals and accents.
- A longest life runs from the day of recording, so the clerk judges a paper's age.
- A card holds 2,000 items, counting expired and withdrawn ones. One that was saved with more still opens, and its items can be withdrawn, but with 20,000 it takes about 15 seconds to show.
- Evidence is never erased. An item that's recorded on the wrong card shows to that card's holder until it's withdrawn, and the reason for withdrawing it shows for good.
- A take-back's reason is kept as it's typed. If it has the closed account's address in it, the card's holder sees that for good.
- A scan can't be told from typing. It goes to a dialog, a menu or another field if that has the focus, such as Title or the desk's search. So after typing a title, press Enter before scanning.
- A scan isn't taken if the screen changes halfway through its keys. The page then quotes the part that it got.
- In a browser without CSS anchor positioning, a toast or a notice can cover the answer to Return or Renew until it's dismissed.
- There are no fines or reservations. There's no catalogue either, so a mistyped barcode is lent as another book.
- No screen shows who had a book once it's back, but the loan can stay in the store's files for a day, and in any backup that was made before then.

These faults are known, and haven't been fixed:
- Choosing a combination's evidence by keyboard can add other kinds.
- A form is refused while its preview is loading.
- The preview says that a fresh letter and an old one from its source count as one, even when the fresh one would help to keep the level.
- Keeping a level can be said to take more items than a higher level would.
- Any clerk can enable a member whom the head librarian disabled.
- The check for namesakes lists four at most, and misses a name with a word added.
- A name, a source or a title may hold a line break or an invisible character.
- A take-back shows its head librarian by name alone.
- Renew is offered even when it will be refused.

## The code
src/ is the server, site/src/ is the page, and share/ is used by both. NOTES.md has the program's rules, and AGENTS.md says where to start changing it.

The page uses Stet's look, tables, dialogs, menus, toasts and comboboxes. A card's books and evidence are plain lists, since their order is fixed. An answer about a book isn't a toast, which would follow the clerk to the next person's card. Scans aren't caught by widgets/shortcuts, which is for fixed keys. The page leaves out extra/sortable, since a level's limit decides its place, and MultiSelect, since a combination can ask for one kind twice.

## Putting it online
Stet's pages are experimental.

For a hosting service, run `stet release --verify --target x86_64-linux-gnu` and then `stet deploy docker`, which adds a Dockerfile and out/backup. Ship everything in out/, and give it these settings. `stet doc DEPLOY BACKUPS` has the rest.
- HOST=0.0.0.0 serves other machines, and PORT is 8080 by default. HOSTS lists the names that people call it by, separated by commas, such as notes.example.com or a router's nas.lan or nas.fritz.box. The server refuses any other, apart from an address or a local name such as localhost.
- STET_BEHIND_PROXY=https says that a proxy in front of it handles TLS. With no proxy, as on a local network, set it to `none`. Passwords and cookies then travel unencrypted.
- DATA is the folder that it saves in, which has to be on a disk that lasts. After the first start, set DATA_THERE=1, so that it won't start empty if that disk is missing. Back it up with `out/backup --from FOLDER --to NEW_FOLDER`, and never with cp.
- ADMIN_EMAIL and ADMIN_PASSWORD add a head librarian. Use an address that's yours, since its mail can reset the password. Any new address adds another head librarian, even while the first can still sign in.
- SMTP is the mail relay's HOST:PORT, and SMTP_LOGIN is user:password@HOST if it needs a login. MAIL_FROM is the sender's address, and SITE_URL is where a mail's links lead. Without these, the desk still works, but nobody can join, be invited or reset a password.

A new build tests the saved rows before it serves. If it makes sources' keys in another way, as it might after Stet is upgraded, it won't start until the saved keys are upgraded too, since one source could then count twice. `stet doc STORE-RULES.invariants` has a way round that in an emergency.

Once a card has been taken back, a build from before take-backs won't start on the data. Nor will one from before loans, while any book is out.
