# Notes

## Open questions for the owner
None.

## Rules that must always hold
Who may do what:
- **Anyone** can read the card levels, and can join.
- **A member** sees their own card, evidence and loans, and nobody else's. They can renew their loans, and change nothing else.
- **Desk staff** also see every card, issue cards, record and withdraw evidence, and lend, return and renew books.
- **The head librarian** also defines the levels and the kinds of evidence, says which sources are really one, gives out roles, and takes cards back.

Cards:
- Every account has one card.
- Everyone qualifies for the basic card.
- I get the best card that my evidence supports today.
- Bringing more evidence never lowers my level or my borrowing limit, today or on any later day.
- Two letters from the same source count as one.
- Evidence that has expired or been withdrawn doesn't count.
- The date that I'm shown is the last day that my card keeps its level, if I bring nothing new.
- What I'm told to bring is enough for the next card, and nothing fewer would do.
- I'm never told to bring something that the desk doesn't accept.

Evidence:
- Only I and the staff can see my evidence. The desk's shared computer keeps nothing that was typed about it.
- A member isn't shown or sent a withdrawn item's kind, source or expiry date, whatever the reason and whenever it was withdrawn. Nor are those on a printed card.
- Only staff record or withdraw evidence, and never on their own card. That goes for the head librarian too.
- Evidence says who recorded it and when, and is never edited or deleted. A mistake is withdrawn, with a reason, and stays withdrawn.

Loans:
- A book is never lent to a card that already has its limit out, and is never out on two cards.
- A book that's passed on from one card to another moves, or nothing changes. It's never left on both cards, or on neither. Scanning alone never moves it.
- A scan never ends or changes another book's loan, or a loan made later in that tab.
- Only I and the staff can see what I've borrowed. The desk's shared computer keeps nothing that was typed about it.
- When I press Renew or Return, I can read what happened without looking for it.
- Earlier answers never keep me from pressing a book's button.
- What I've borrowed never follows the clerk to another screen.
- When a book is passed on to me, I learn nothing of who had it, and they learn nothing of me.
- Only staff lend and return books. On their own card they can do only what a member can, so they can't lend to themselves, clear their own loans or pass their own books on. That goes for the head librarian too.
- Borrowing never changes my level, and nothing brings a due date forward.
- My books stay out, with their due dates, when my card drops, is put online or is taken back, and when my account is disabled.
- Once a book is back, nothing shows who had it.

Accounts:
- Once I've signed in to my card, it stays with my account unless it's taken back. Nobody sets another's password or address, or swaps their own account's card.
- Only a head librarian can part a card from an account that's been used, and the card always shows that they did. Its list of take-backs is never edited, and only its holder and the staff see it.
- Once a card is taken back, its old account can see nothing of it, and the card has lost nothing.
- An invitation to a new card never opens someone else's.

## Other rules that people will notice
- The desk's form suggests the latest expiry date that a kind allows, and never replaces one that was typed.
- Evidence counts through its expiry date, until midnight in Cape Town. Evidence that has already expired can't be recorded.
- A kind can have a longest life, such as 12 months. Its evidence then needs an expiry date within that time from today. Changing it doesn't affect what's already recorded.
- Sources are the same if their names have the same letters and digits, whatever their capitals, accents, spaces and punctuation.
- The head librarian can merge a name into another source, and separating it again undoes just that. So only a name that stands alone can be merged, and two sources that each have several names are joined a name at a time.
- Withdrawing evidence, merging sources or changing a level can lower a card, and does so at once.
- Levels are in the order of their limits, so no two share a limit, and the basic card has the lowest. It can be renamed and its limit changed, but it can't be removed or ask for evidence.
- A level can be earned without those below it.
- The next card is the one just above. If a higher one would take no more items, the member is told that too.
- A kind of evidence is retired and not deleted, and only once no level asks for it.
- No kind or level can be given another's name, whatever its capitals, and any run of white space counts as one space. Two that were already saved alike stay, and block no other change, but a new name for either has to be free.
- The suggested levels can only be loaded while the library has no kinds of evidence. They keep the basic card as it is, and are refused if its name or limit clashes with them.
- A card that drops within 30 days is flagged, for its holder and at the desk.
- A member sees the name of whoever recorded or withdrew each of their items, and why any was withdrawn. The desk also sees that person's card number, as a link, which is left off a printed card.
- My card and a printed card list a withdrawn item as just that, with who recorded and withdrew it, when, and why. The desk's screen shows it in full, even on a clerk's own card.
- A card holds 2,000 items, counting expired and withdrawn ones. One that was saved with more still opens, and its items can be withdrawn.
- A card from the desk has no account. Staff can give it one, for an address that has no card yet. Two cards can't be joined into one.
- An address that has been invited can't be invited for another card. Its invitation can be sent again from Accounts, which ends the old link and keeps its card and role.
- Withdrawing an invitation leaves the card and its evidence, for use at the desk. So does disabling an account.
- A head librarian takes a card back from its screen, where they're shown the account's address and give a reason of up to 200 characters. That goes for a card that someone got by joining too. The account is closed at once, even if it's disabled: it's signed out, its password and links stop working, and its address is free. The card is then a desk card, and lists who took it back, the day and the reason as it was typed.
- A take-back is refused if the account is staff or a head librarian, or has recorded or withdrawn evidence or taken a card back. It's also refused if the card has no account, if its invitation is still waiting, or if its account isn't the one that was shown, even at the same address.
- Only staff correct the name on a card, and not on their own.
- There's no catalogue, and there are no fines or reservations. A book is its barcode, which is 1 to 32 characters from A–Z, 0–9 and hyphen, whatever its capitals and the white space around it. A loan may have a title of up to 200 characters.
- A book is due 21 days from the day that it's lent, and is overdue once that day ends in Cape Town. An overdue book counts towards the limit, and has no other penalty.
- A loan is refused if the book is out, and staff are told on which card. Otherwise it's refused if the card has today's limit out, or more.
- On a card's screen and on Desk, a scan goes to the barcode field and presses no button, whatever was last clicked, unless a dialog, a menu or another field has the focus. If it comes from outside the field, it replaces anything that was left there. On one's own card it does nothing. Enter and Space still press a button.
- Enter in Title moves to the barcode field, or sends the form if that has a barcode.
- Enter sends a scan and clears the form at once, so scans that follow quickly are all taken, in order. A refusal stays on the screen until it's dismissed or that book is scanned again. Any other answer goes at the next scan, or after a minute.
- In one tab, scans and the buttons for books take effect in the order that they were made, across screens, and leaving a screen drops none. A scan that's made while Desk or a card is loading is for that screen, and not the one that's still in sight.
- An answer about a book is only shown on its own screen, and goes when that's left. Return's and Renew's last as long as a scan's, but each takes away their earlier answers, apart from other books' refusals.
- Only the latest answer to Return or Renew may cover any of the list. It's at the foot of the window, wholly in sight at 360 by 640 pixels or more, and toasts and notices move up to clear it. Earlier refusals are below the list, and it joins them at the next scan if it's a refusal too. Dismissing it brings no other forward.
- An answer to Return or Renew neither scrolls the page nor pushes the list down. So that the page can't jump, it has spare room at its end from the first press. If Renew is pressed by keyboard, the page follows the focus to that book's new place in the list.
- If something fails after its screen was left, a notice says only that a scan, a loan, a return or a renewal failed, or may have, and on which card number or on Desk. There's one for each failure, until it's dismissed.
- Answers and notices go when the session ends. What fails after that is only told if the same person signs in again.
- A refusal for a book that's out on another card has a button, "Lend it here instead", unless that's the clerk's own card. It ends the old loan, even on a card that's over its limit, and makes an ordinary new one, with the title that was typed with that scan, or none. Staff are told the due date, whose the book was and whether it was late.
- That button is for the loan that the refusal named, even if it has been renewed since. If that loan has ended, the press is refused, and the button and the old borrower's name go at once. If it's refused for any other reason, such as this card's limit, both stay.
- While the page is connected, a refusal loses its borrower's name and card number, and any button, within a minute of that loan's end. It then says that the loan has ended.
- If that loan has ended and the book is now on this card, whoever lent it, the refusal says so instead, with the due date and no name, whether or not its button was pressed. A press then saves nothing. That answer stays as a refusal does, or until the book leaves this card.
- A press counts as a scan: it's taken in order with the others, and clears the answers that aren't refusals. It leaves the barcode field empty and with the focus, and keeps a title that has been typed for the next book. A book has one refusal below the form at most.
- Staff return a book, or clear a lost one, from its card's screen or by scanning it at the desk. They're told whose it was and whether it was late, or only that it isn't out.
- The holder or staff can renew a loan twice, to 21 days from today. That's refused, using no renewal, if the date wouldn't be later or the card has more than its limit out. Only staff can renew an overdue book.
- A return or renewal from a card's screen is for the loan that was shown, and is refused if that has ended, even if the book is out again on the same card. A member who tries to renew another's loan gets that same answer.
- A card shows how many books are out, and how many more it can borrow or how many must come back first. It lists its loans with the soonest due first, and then by barcode, a character at a time, so B10 comes before B2. A printed card has that list, and leaves out the desk's scans.
- My card says above the card how many books are overdue, if any are.
- The desk's list shows each card's books out, marks cards with overdue books, and can show only those. Its totals of books out and overdue are for the whole library.
- The preview of changing or removing a level counts the cards that it would put over their limit, if there are any, and leaves out those that are over already.
