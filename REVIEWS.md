# Reviews

## 9 January 2027, at 8b98cbb

Five bugs, all on the desk's page. None was found in the levels, the advice or the server's rules.

I drove the built server over HTTP and in Chromium, with keys sent as a scanner sends them, and used scenes for lost replies and outages. These held up:
- Odd names, sources in several scripts, impossible and far dates, and odd searches and page numbers.
- A member on the desk's routes, a clerk on their own card, a repeated request, and restarts with an old or a new ADMIN_EMAIL.
- Eight callers passing books on at once, through three kills of the server. No book was lost or doubled, and no card passed its limit.
- Ten quick scans on a slow line, a double click on "Lend it here instead", editing a level, merging sources, and Back after signing out. Chromium's profile kept no barcode, title or source.
- 15,000 cards, 4,300 sources and 30,000 books out. The desk's list opened in under a second.

### Bugs, worst first

1. **After a double click on Return, the next scan returns a book that's still out.**
   - Input: Thandi has A1 and A2 out. On her screen, double-click A1's Return, which returns just A1. Then scan C1, even some seconds later.
   - Right: she has A2 and C1. At the least she keeps A2, since nobody asked to return it.
   - Seen: she has no books. A toast says "A2 is back from Thandi (card 100004), on time.", and C1 isn't lent or mentioned. She leaves with two books that the library has no record of, and A2's loan can't be got back.
   - It happened every time in Chromium, with 0.1 to 0.25 s between the clicks and 0 to 150 ms of latency. A scene's `double_click` doesn't show it.

2. **A scan that follows Return or Dismiss is lost without a word.**
   - Input: on a card's screen, scan A3, click Return on A1 once, and scan A4. Or click Dismiss on a refusal, and then scan.
   - Right: A4 is lent, or the clerk is told that it wasn't. Taking one book back and lending the next is the desk's ordinary work, and a clerk who is scanning may not look up.
   - Seen, in Chromium and in a scene: A4 isn't lent, nothing says so, and the green "A3 is lent" is still showing. After Renew or Record evidence the scan isn't lent either, and presses that button again.

3. **A late refusal names a borrower on other people's screens, and after the session has ended.**
   - Input: B001 is out to Gogo. With 400 ms of latency, scan L1 and B001 on Lwazi's screen, and click Desk before the answers come. Open Thandi's card. Then end the clerk's session, as by changing their password in another browser.
   - Right: only Gogo and the staff can see what she has borrowed (NOTES.md). README.md says that a scan's answer mustn't follow the clerk to the next card, or stay in sight after a session ends.
   - Seen, in Chromium and in a scene: "It's already out to Gogo (card 100006)." stays on Thandi's screen, beside "You had typed: “B001”". Gogo's name and number are still on the sign-in screen, with nobody signed in. They aren't printed.

4. **Typing a title and then scanning, as the field says to, puts the barcode in the title.**
   - Input: click Title, whose hint is "Type it before you scan", type "Maru", and scan T001. That's refused with "This is required.", so scan it again.
   - Right: T001 is lent with the title "Maru", as in the ticket's first case.
   - Seen, in Chromium: it's lent as "MaruT001", which the member sees and nobody can edit.

5. **After a long outage, a press that worked is reported as not lent.**
   - Input, in a scene: scan Gogo's B001 on Ann's screen, `set_network(:lost_reply(100))`, press "Lend it here instead", wait a minute and restore the network. The answer is "B001 may not have been lent. It's already out to Gogo…", with the button. Press it again.
   - Right: it's shown as lent, as the ticket's sixth case asks of a press whose reply was lost.
   - Seen: "B001 wasn't lent. That loan has ended.", though the first press lent it to Ann and it's in her list below. An outage of 35 seconds gave the right answer.

### For the owner to decide

I tried each of these. Most are named in README.md or NOTES.md, and each could hurt someone.
- **A clerk can serve themselves on a second card.** Sam issued a desk card called "sam", recorded evidence on it and lent it a book. A card can also be invited at sam+x@ his own address.
- **One source under two names counts twice** until it's merged. Letters from "St Mary's" and "Saint Mary's" earn Community. The other way round, "Ward 1/8" and "Ward 18" are one source, and can't be separated.
- **One source can earn a level alone.** A letter and a clinic card, both from Site B Clinic, earn Community.
- **A mistyped address shows a stranger the card's evidence,** such as which clinic the holder goes to, until it's taken back. If the take-back's reason has that address in it, it stays on the card for good.
- **A refusal goes on naming a borrower once the book is back.** It was still there three hours after a colleague's return. NOTES.md says both that a refusal stays and that nothing then shows who had the book. A returned book's title was also still in the store's file.
- **The advice for keeping a level can ask for more than is needed.** With a level of three affidavits below Community, its holder is told to bring three to keep it, though one school reference would give a better card. The advice for the next level does say so.
- **A new ADMIN_EMAIL adds a head librarian even while another can sign in.** README.md only mentions the case where none can.
