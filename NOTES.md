# Notes

## Open questions for the owner
None.

## Rules that must always hold

### Who may do what
- Anyone can read the levels, and can join. A member sees their own card, evidence, loans and take-backs, and nobody else's. They can renew their loans, and change nothing else.
- Desk staff also see every card. They issue cards, correct their names, record and withdraw evidence, and lend, return and renew books.
- The head librarian also defines the levels and the kinds of evidence, says which sources are one, gives out roles, and takes cards back.
- On their own card, staff and head librarians can change only what a member can.

### Levels and evidence
- I get the best card that my evidence supports today, and at least the basic card. What has expired or been withdrawn doesn't count, and two letters from one source count as one.
- Bringing more evidence never lowers my level or my limit, today or on any later day.
- I'm shown the last day that my card keeps its level. What I'm told to bring is enough for the next card, nothing fewer would do, and the desk accepts all of it.
- Evidence says who recorded it and when, and is never edited or deleted. A mistake is withdrawn, with a reason, and stays withdrawn.
- A withdrawn item's kind, source and expiry date are never sent to a member, or printed.

### Loans
- A book is never lent to a card that has its limit out, and is never on two cards. One that's passed on moves, or nothing changes.
- Scanning alone never passes a book on. Nor does a scan end or change another book's loan, or a loan made later in that tab.
- Borrowing never changes my level, and nothing brings a due date forward. My books stay out, with their due dates, whatever happens to my level or my account.
- Once a book is back, nothing shows who had it. If it's passed on, neither reader learns of the other.
- The desk's shared computer keeps nothing that was typed about my evidence or loans, and what I've borrowed never follows the clerk to another screen.
- When I press Renew or Return, I can read what happened without looking for it, and earlier answers never keep me from pressing a book's button.

### Accounts
- Every account has one card, and an invitation to a new card never opens someone else's. Nobody sets another's password or address, or swaps their own account's card.
- Once I've signed in to my card, only a head librarian's take-back parts it from my account. The card then lists that for good, and has lost nothing, and the old account can see none of it.

## Other rules that people will notice

### Levels
- Levels are in the order of their limits, which all differ, and one can be earned without those below it. The basic card has the lowest limit. It can be renamed and its limit changed, but it can't be removed or ask for evidence.
- The next card is the one just above. If a higher one would take no more items, the member is told that too. A card that drops within 30 days is flagged, for its holder and at the desk.
- Withdrawing evidence, merging sources or changing a level can lower a card at once. A change's preview counts the cards that it would put over their limit, if there are any, and leaves out those that are over already.
- No kind or level can be given another's name, whatever its capitals, and any run of white space counts as one space. Two that were saved alike block no other change, but a new name for either has to be free.
- The suggested levels can only be loaded while there are no kinds of evidence. They keep the basic card, and are refused if its name or limit clashes with them.

### Evidence
- Evidence counts through its expiry date, and can't be recorded after it. If its kind has a longest life, it needs a date within that time from today, and changing that life doesn't affect what's recorded. The form suggests the latest date allowed, and never replaces one that was typed.
- A kind is retired and not deleted, and only once no level asks for it.
- Separating a source's name undoes just its own merge. So only a name that stands alone can be merged, and two sources that each have several names are joined a name at a time.
- A member sees the name of whoever recorded or withdrew each item, when, and why any was withdrawn. The desk's screen, even for a clerk's own card, adds what a withdrawn item was, and links to those people by card number. A printed card leaves both out.

### Cards and accounts
- Staff can give a card from the desk an account, at an address that has no card and no invitation. Sending an invitation again, from Accounts, ends the old link and keeps its card and role. Withdrawing one, or disabling an account, leaves the card and its evidence for use at the desk.
- To take a card back, however it got its account, a head librarian is shown the address and gives a reason of up to 200 characters. The account is closed at once, even if it's disabled: it's signed out, its password and links stop working, and its address is free. The card is then a desk card, and lists who took it back, the day and the reason.
- A take-back is refused if the card has no account, or not the one that was shown, even at the same address. It's also refused if the account is staff or a head librarian, hasn't accepted its invitation, or has recorded or withdrawn evidence or taken a card back.

### Loans
- A barcode is 1 to 32 characters from A–Z, 0–9 and hyphen, whatever its capitals and the white space around it. A loan may have a title of up to 200 characters.
- A loan is refused if the book is out, and staff are told on which card. Otherwise it's refused if the card has today's limit out, or more.
- A book is overdue once its due date ends, and still counts towards the limit. A renewal is refused, and none is used up, if both are gone, the date wouldn't be later or the card has more than its limit out. Only staff renew an overdue book.
- Staff return a book, or clear a lost one, from its card's screen or by scanning it on Desk. They're told whose it was and whether it was late, or only that it isn't out.
- A refusal for a book that's on another card offers "Lend it here instead", unless that card is the clerk's own. This ends the old loan, even on a card that's over its limit, and makes an ordinary new one with that scan's title, or none. Staff are told the due date, whose the book was and whether it was late. If it's refused, as on a full card, the offer stays while the old loan does.
- Return, Renew and "Lend it here instead" are for the loan that was shown, even if it has been renewed since. They're refused once it has ended, even if the book is out again on the same card. A member who tries to renew another's loan gets that same answer.
- A card says how many books are out, and how many more it can borrow or how many must come back first. Its list, which is printed too, has the soonest due first, and then goes by barcode, a character at a time, so B10 comes before B2. My card counts any overdue books above the card.
- The desk's list shows each card's books out, marks cards with overdue books, and can show only those. Its totals are for the whole library.

### Scanning
- On a card's screen and on Desk, a scan goes to the barcode field and presses no button, whatever was last clicked (see README.md's limits). If it comes from outside the field, it replaces what was left there. On one's own card it does nothing. Enter and Space still press a button.
- Enter sends a scan and clears the form at once. In Title, it moves to the barcode field if that's blank.
- In one tab, scans and the buttons for books take effect in the order that they were made, and leaving a screen drops none. A scan that's made while Desk or a card is loading is for that screen.
- Pressing "Lend it here instead" counts as a scan. It leaves the barcode field empty and with the focus, and keeps a title that has been typed for the next book.

### Answers about books
- **How long one stays.** An answer is only on its own screen, isn't printed, and goes when that screen is left or the session ends. Until then:
  - A refusal stays until it's dismissed or its book is scanned again. A book has at most one below the form and one for the list's buttons, since a newer answer there takes its place.
  - The other answers all go together, at the next scan, or a minute after the screen's latest answer of any kind. One to Return or Renew also goes at the next answer to either.
- **Where it is.** Only the latest answer to Return or Renew may cover any of the list. It's at the foot of the window, wholly in sight at 360 by 640 pixels or more, and toasts and notices move up to clear it. If it's a refusal, the next such answer or scan moves it below the list, after the earlier ones. Dismissing it brings no other forward.
- An answer to Return or Renew neither scrolls the page nor pushes the list down. So the page has spare room at its end, from the first press until the screen is left. If Renew is pressed by keyboard, the page follows the focus to that book's new place in the list.
- Once the loan that a refusal named has ended, the refusal says so, and loses the borrower's name, card number and any button. That's at once if the button is pressed, and otherwise within a minute, while the page is connected. If the book is now on this card, whoever lent it, it says that instead, with the due date. A press then saves nothing, and the answer also goes when the book leaves this card.
- Each failure after its screen was left gets a notice, until that's dismissed or the session ends. It says only that a scan, a loan, a return or a renewal failed, or may have, and on which card number or on Desk. What fails after the session has ended is only told if the same person signs in again.
