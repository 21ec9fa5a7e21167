# Notes

## Open questions for the owner
The first two get round a rule in SPEC.md, so please settle them before the library relies on it.
- **Is it enough that staff can't record evidence on their own account's card?** We ask for no ID, so we can't tell that two cards or two addresses are one person's. A clerk can issue a second card, record evidence on it and put it online at another address. A head librarian can invite their own second address as staff, and record on their real card. Each item shows who recorded it, but by the name on that person's card, which a colleague can change. The alternative is that a second person approves evidence and new staff, which would stop a clerk from serving people alone.
- **What should happen when the wrong person accepts a desk card's invitation?** Any clerk can send one to any address, by a slip or to themselves. Whoever accepts sees that card's evidence until they're disabled, and its holder can then never have it online. The alternative is to let the head librarian take a card back from a disabled account, which would also let them take anyone's.
- **Does one source count once overall, or once for each kind of evidence?** We count it once for each kind. Two letters from one church count as one, but a letter and a reference from one school count as two, so one school can give two of the three items for the suggested Full card. If there were two kinds of letter, one church could give both.
- **Is the "next" card the one just above?** We take it to be. If a higher card would take no more items than that one, the member is told so too.
- **Should evidence ever be erased?** We keep it, even once it has expired or been withdrawn, so that a card can always be explained. The library may need a limit under POPIA.
- **Does a longest life run from the day that evidence was written?** We count it from the day that it's recorded, and save no other date. So the same old letter can be recorded again each year.
- **Are letters and digits enough to tell sources apart?** "Block 1/23" and "Block 12/3" count as one, as do names in Devanagari that differ only in their vowel signs, and the desk has to add a word to one. A look-alike or invisible letter makes two, until they're merged. Changing this means upgrading the saved keys.

## Rules that must always hold
Who may do what:
- **Anyone** can read the card levels, and can join.
- **A member** sees their own card and evidence, and nobody else's. They can't change either.
- **Desk staff** also see every card, issue cards, and record and withdraw evidence.
- **The head librarian** also defines the levels and the kinds of evidence, says which sources are really one, and gives out roles.

Cards:
- Every account has one card.
- Everyone qualifies for the basic card.
- I get the best card that my evidence supports today.
- Bringing more evidence never lowers my level or my borrowing limit, today or on any later day.
- Two letters from the same source count as one.
- Evidence that has expired or been withdrawn doesn't count.
- The date that I'm shown is the last day that my card keeps its level, if I bring nothing new.
- What I'm told to bring is enough for the next card, and nothing fewer would do.
- I'm never told to bring something that the desk doesn't accept.

Evidence:
- Only I and the staff can see my evidence.
- Only staff record or withdraw evidence, and never on their own card. That goes for the head librarian too.
- Evidence says who recorded it and when, and is never edited or deleted. A mistake is withdrawn, with a reason, and stays withdrawn.
- Once I've signed in to my card, nobody can take it over, and nobody can swap their account's card for another.
- An invitation to a new card never opens someone else's.

## Other rules that people will notice
- The desk's form suggests the latest expiry date that a kind allows, and never replaces one that was typed.
- Evidence counts through its expiry date, until midnight in Cape Town. Evidence that has already expired can't be recorded.
- A kind can have a longest life, such as 12 months. Its evidence then needs an expiry date within that time from today. Changing it doesn't affect what's already recorded.
- Sources are the same if their names have the same letters and digits, whatever their capitals, accents, spaces and punctuation.
- The head librarian can merge a name into another source, and separating it again undoes just that. So only a name that stands alone can be merged, and two sources that each have several names are joined a name at a time.
- Withdrawing evidence, merging sources or changing a level can lower a card, and does so at once.
- Levels are in the order of their limits, so no two share a limit, and the basic card has the lowest. It can be renamed and its limit changed, but it can't be removed or ask for evidence.
- A level can be earned without those below it.
- A kind of evidence is retired and not deleted, and only once no level asks for it. No two kinds, and no two levels, share a name.
- The suggested levels can only be loaded while the library has no kinds of evidence. They keep the basic card as it is, and are refused if its name or limit clashes with them.
- A card that drops within 30 days is flagged, for its holder and at the desk.
- A member sees who recorded each of their items, and why any was withdrawn.
- A card from the desk has no account. Staff can give it one, for an address that has no card yet. Two cards can't be joined into one.
- An address that has been invited can't be invited for another card. Its invitation can be sent again from Accounts, which ends the old link and keeps its card and role.
- Withdrawing an invitation leaves the card and its evidence, for use at the desk. So does disabling an account.
- Only staff correct the name on a card, and not on their own.
