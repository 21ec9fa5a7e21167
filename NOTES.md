# Notes

## Open questions for the owner
- **Does one source count once overall, or once for each kind of evidence?** We count it once for each kind. Two letters from one church count as one, but a letter and a reference from one school count as two, and so do an ID and a permit from Home Affairs.
- **Is the "next" card the one just above?** We take it to be. If a higher card would take no more items than that one, the member is told so too.
- **Should evidence ever be erased?** We keep it, even once it has expired or been withdrawn, so that a card can always be explained. The library may need a limit under POPIA.
- **Can the library tell that two cards are one person's?** We can't, as we ask for no ID. So a member of staff could record evidence on a second card in their own name. Every item shows who recorded it.

## Rules that must always hold
Who may do what:
- **Anyone** can read the card levels, and can join.
- **A member** sees their own card and evidence, and nobody else's. They can't change either.
- **Desk staff** also see every card, issue cards, and record and withdraw evidence.
- **The head librarian** also defines the levels and the kinds of evidence, says which sources are really one, and gives out roles.

Cards:
- Everyone qualifies for the basic card.
- I get the best card that my evidence supports today.
- Bringing more evidence never lowers my level or my borrowing limit, and never makes my card drop sooner.
- Two letters from the same source count as one.
- The date that I'm shown is the last day that my card keeps its level, if I bring nothing new.
- What I'm told to bring is enough for the next card, and nothing fewer would do.
- I'm never told to bring something that the desk doesn't accept.

Evidence:
- Only I and the staff can see my evidence.
- Only staff record or withdraw evidence, and never on their own card. That goes for the head librarian too.
- Evidence says who recorded it, and is never edited or deleted. A mistake is withdrawn, with a reason, and stays withdrawn.
- Nobody can take over my card, or swap theirs for another.
