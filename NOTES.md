# Notes

## Open questions for the owner
- **Should a take-back be refused if its reason has the closed account's address in it?** We save the reason as it's typed, and the form asks for the address to be left out. If it's typed anyway, the card's holder sees it for good.

## Rules that must always hold
Who may do what:
- **Anyone** can read the card levels, and can join.
- **A member** sees their own card and evidence, and nobody else's. They can't change either.
- **Desk staff** also see every card, issue cards, and record and withdraw evidence.
- **The head librarian** also defines the levels and the kinds of evidence, says which sources are really one, gives out roles, and takes cards back.

Cards:
- Every account has one card.
- Everyone qualifies for the basic card.
- I get the best card that my evidence supports today.
- Bringing more evidence never lowers my level or my borrowing limit, today or on any later day.
- Two letters from the same source count as one.
- Evidence that has expired or been withdrawn doesn't count.
- The date that I'm shown is the last day that my card keeps its level, if I bring nothing new.
- What I'm told to bring is enough for the next card, and nothing fewer would do.
- I'm never told to bring something that the desk doesn't accept.

Evidence:
- Only I and the staff can see my evidence. The desk's shared computer keeps nothing that was typed about it.
- Only staff record or withdraw evidence, and never on their own card. That goes for the head librarian too.
- Evidence says who recorded it and when, and is never edited or deleted. A mistake is withdrawn, with a reason, and stays withdrawn.

Accounts:
- Once I've signed in to my card, it stays with my account unless it's taken back. Nobody sets another's password or address, or swaps their own account's card.
- Only a head librarian can part a card from an account that's been used, and the card always shows that they did. Its list of take-backs is never edited, and only its holder and the staff see it.
- Once a card is taken back, its old account can see nothing of it, and the card has lost nothing.
- An invitation to a new card never opens someone else's.

## Other rules that people will notice
- The desk's form suggests the latest expiry date that a kind allows, and never replaces one that was typed.
- Evidence counts through its expiry date, until midnight in Cape Town. Evidence that has already expired can't be recorded.
- A kind can have a longest life, such as 12 months. Its evidence then needs an expiry date within that time from today. Changing it doesn't affect what's already recorded.
- Sources are the same if their names have the same letters and digits, whatever their capitals, accents, spaces and punctuation.
- The head librarian can merge a name into another source, and separating it again undoes just that. So only a name that stands alone can be merged, and two sources that each have several names are joined a name at a time.
- Withdrawing evidence, merging sources or changing a level can lower a card, and does so at once.
- Levels are in the order of their limits, so no two share a limit, and the basic card has the lowest. It can be renamed and its limit changed, but it can't be removed or ask for evidence.
- A level can be earned without those below it.
- The next card is the one just above. If a higher one would take no more items, the member is told that too.
- A kind of evidence is retired and not deleted, and only once no level asks for it.
- No kind or level can be given another's name, whatever its capitals, and any run of white space counts as one space. Two that were already saved alike stay, and block no other change, but a new name for either has to be free.
- The suggested levels can only be loaded while the library has no kinds of evidence. They keep the basic card as it is, and are refused if its name or limit clashes with them.
- A card that drops within 30 days is flagged, for its holder and at the desk.
- A member sees the name of whoever recorded or withdrew each of their items, and why any was withdrawn. The desk also sees that person's card number, as a link, which is left off a printed card.
- A card holds 2,000 items, counting expired and withdrawn ones. One that was saved with more still opens, and its items can be withdrawn.
- A card from the desk has no account. Staff can give it one, for an address that has no card yet. Two cards can't be joined into one.
- An address that has been invited can't be invited for another card. Its invitation can be sent again from Accounts, which ends the old link and keeps its card and role.
- Withdrawing an invitation leaves the card and its evidence, for use at the desk. So does disabling an account.
- A head librarian takes a card back from its screen, where they're shown the account's address and give a reason of up to 200 characters. That goes for a card that someone got by joining too. The account is closed at once, even if it's disabled: it's signed out, its password and links stop working, and its address is free. The card is then a desk card, and lists who took it back, the day and the reason, but no address.
- A take-back is refused if the account is staff or a head librarian, or has recorded or withdrawn evidence or taken a card back. It's also refused if the card has no account, if its invitation is still waiting, or if its account isn't the one that was shown, even at the same address.
- Only staff correct the name on a card, and not on their own.
