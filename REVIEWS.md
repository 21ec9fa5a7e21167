# Reviews

## 9 January 2027, at 8b98cbb

Five bugs, all on the desk's page. None was found in the levels, the advice or the server's rules.

I drove the built server over HTTP and in Chromium, with keys sent as a scanner sends them, and used scenes for lost replies and outages. These held up:
- Odd names, sources in several scripts, impossible and far dates, and odd searches and page numbers.
- A member on the desk's routes, a clerk on their own card, a repeated request, and restarts with an old or a new ADMIN_EMAIL.
- Eight callers passing books on at once, through three kills of the server. No book was lost or doubled, and no card passed its limit.
- Ten quick scans on a slow line, a double click on "Lend it here instead", editing a level, merging sources, and Back after signing out. Chromium's profile kept no barcode, title or source.
- 15,000 cards, 4,300 sources and 30,000 books out. The desk's list opened in under a second.

### Bugs, worst first

1. **After a double click on Return, the next scan returns a book that's still out.**
   - Input: Thandi has A1 and A2 out. On her screen, double-click A1's Return, which returns just A1. Then scan C1, even some seconds later.
   - Right: she has A2 and C1. At the least she keeps A2, since nobody asked to return it.
   - Seen: she has no books. A toast says "A2 is back from Thandi (card 100004), on time.", and C1 isn't lent or mentioned. She leaves with two books that the library has no record of, and A2's loan can't be got back.
   - It happened every time in Chromium, with 0.1 to 0.25 s between the clicks and 0 to 150 ms of latency. A scene's `double_click` doesn't show it.

2. **A scan that follows Return or Dismiss is lost without a word.**
   - Input: on a card's screen, scan A3, click Return on A1 once, and scan A4. Or click Dismiss on a refusal, and then scan.
   - Right: A4 is lent, or the clerk is told that it wasn't. Taking one book back and lending the next is the desk's ordinary work, and a clerk who is scanning may not look up.
   - Seen, in Chromium and in a scene: A4 isn't lent, nothing says so, and the green "A3 is lent" is still showing. After Renew or Record evidence the scan isn't lent either, and presses that button again.

3. **A late refusal names a borrower on other people's screens, and after the session has ended.**
   - Input: B001 is out to Gogo. With 400 ms of latency, scan L1 and B001 on Lwazi's screen, and click Desk before the answers come. Open Thandi's card. Then end the clerk's session, as by changing their password in another browser.
   - Right: only Gogo and the staff can see what she has borrowed (NOTES.md). README.md says that a scan's answer mustn't follow the clerk to the next card, or stay in sight after a session ends.
   - Seen, in Chromium and in a scene: "It's already out to Gogo (card 100006)." stays on Thandi's screen, beside "You had typed: “B001”". Gogo's name and number are still on the sign-in screen, with nobody signed in. They aren't printed.

4. **Typing a title and then scanning, as the field says to, puts the barcode in the title.**
   - Input: click Title, whose hint is "Type it before you scan", type "Maru", and scan T001. That's refused with "This is required.", so scan it again.
   - Right: T001 is lent with the title "Maru", as in the ticket's first case.
   - Seen, in Chromium: it's lent as "MaruT001", which the member sees and nobody can edit.

5. **After a long outage, a press that worked is reported as not lent.**
   - Input, in a scene: scan Gogo's B001 on Ann's screen, `set_network(:lost_reply(100))`, press "Lend it here instead", wait a minute and restore the network. The answer is "B001 may not have been lent. It's already out to Gogo…", with the button. Press it again.
   - Right: it's shown as lent, as the ticket's sixth case asks of a press whose reply was lost.
   - Seen: "B001 wasn't lent. That loan has ended.", though the first press lent it to Ann and it's in her list below. An outage of 35 seconds gave the right answer.

### For the owner to decide

I tried each of these. Most are named in README.md or NOTES.md, and each could hurt someone.
- **A clerk can serve themselves on a second card.** Sam issued a desk card called "sam", recorded evidence on it and lent it a book. A card can also be invited at sam+x@ his own address.
- **One source under two names counts twice** until it's merged. Letters from "St Mary's" and "Saint Mary's" earn Community. The other way round, "Ward 1/8" and "Ward 18" are one source, and can't be separated.
- **One source can earn a level alone.** A letter and a clinic card, both from Site B Clinic, earn Community.
- **A mistyped address shows a stranger the card's evidence,** such as which clinic the holder goes to, until it's taken back. If the take-back's reason has that address in it, it stays on the card for good.
- **A refusal goes on naming a borrower once the book is back.** It was still there three hours after a colleague's return. NOTES.md says both that a refusal stays and that nothing then shows who had the book. A returned book's title was also still in the store's file.
- **The advice for keeping a level can ask for more than is needed.** With a level of three affidavits below Community, its holder is told to bring three to keep it, though one school reference would give a better card. The advice for the next level does say so.
- **A new ADMIN_EMAIL adds a head librarian even while another can sign in.** README.md only mentions the case where none can.

## 9 January 2027, a second look, at d8640bd

Four more bugs, all on the page. The code hasn't changed, so the five above still stand. Again none was found in the server's rules.

I looked where the first review didn't: scans that are still waiting when the clerk changes screens, the forms for evidence and levels, accounts, and mail. I used the built server, Chromium with real keys and clicks, and scenes. These held up:
- Expiry dates that are half typed, impossible or typed over the suggested one, a source that starts like a known one, and a form left open past midnight.
- A double click on Record, Issue the card, Retire or a combination's Remove acts once. (On Issue the card it can leave the focus off the barcode field, as in bug 2 above.) Issuing or recording again after 90 seconds of lost replies made no duplicate.
- Cancelled forms, two people editing one level, and the main screens' width on a phone of 320 pixels.
- Signing out with ten scans waiting, a session that ends between scans, a clerk who is demoted with screens open, and a member signing in from another tab of a clerk's browser.
- Odd and repeated addresses, links that are old or withdrawn, two head librarians demoting or disabling each other at once, and restarts after the first one has left.
- A mail relay that's down and then refuses one address, with a kill of the server in between. The other invitations arrived.
- 15,000 cards and 5,000 accounts, with several desks open. Accounts, Sources and Desk each opened in under a second, and no loan or return took over 30 ms.

### Bugs, worst first

1. **On a slow line, an earlier return scan ends a later loan, and the book is left on no card.**
   - Input: Gogo has K1 to K10 out. With 700 ms of latency, scan all ten into "Barcode to return" on Desk, 0.3 s apart. Open Ann's card at once, and scan K10. It's refused as out to Gogo, so press "Lend it here instead".
   - Right: Ann has K10, since it was scanned for return before it was lent to her. NOTES.md says that scans and presses are taken in order, and that a book that's passed on is never left on neither card.
   - Seen: the green answer says "K10 is lent, and due on 30 January 2027. It is back from Gogo (card 100003), on time." But the return scan is sent after the press, and ends Ann's loan. She has 0 of 2 and Gogo has none, and nothing tells the clerk. She leaves with a book that the library has no record of.
   - It happened in three of four tries in Chromium, and in the one try with 1.5 s of latency and scans 0.7 s apart. It needs several returns to be still waiting. If the return gets there before the press, the press is refused, and the clerk is told.

2. **Choosing a combination's evidence by keyboard adds kinds that weren't chosen.**
   - Input: with the suggested levels, add a level "Youth" of 3 books, and add a combination. Tab to "Add evidence…", type "Community", and save.
   - Right: one community letter earns Youth.
   - Seen, in Chromium on Linux: it's saved as a clinic card and a community letter, so someone with just the letter doesn't get it. Pressing Down three times, to reach Community letter, adds Affidavit and Clinic card as well. The extra rows do show in the form before it's saved.

3. **Return's toast says who had a book on the next person's screen, and on the sign-in screen.**
   - Input: F1 is out to Gogo. On her screen, click F1's Return, and then open Thandi's card. Or have the clerk's account disabled just after the click.
   - Right: it goes with Gogo's screen. Only she and the staff can see what she has borrowed (NOTES.md), and README.md gives that as the reason why a scan's answer isn't a toast.
   - Seen, in Chromium: "F1 is back from Gogo (card 100003), on time." shows over Thandi's card, and also beside "Your session has ended.", until the toast's five seconds are up. Unlike bug 3 of the first review, this needs no slow line and no refusal.

4. **Good evidence, or a good level, is refused while its preview is loading.**
   - Input: with 300 ms of latency, open Record evidence, choose Community letter, type "Zion" and press Enter straight away. Or change a level's limit and press Enter.
   - Right: it's saved. It's complete and valid, and the same entry is saved if Enter comes after the preview.
   - Seen, in Chromium: nothing is saved, and the form says "This form hasn't finished loading. Please try again." With 1.5 s of latency it's still refused a second after the last key. What was typed stays.

### For the owner to decide

I tried each of these.
- **Evidence that's recorded on the wrong card stays in that member's sight for good.** Once it was withdrawn as "Wrong card", Ann still saw "Clinic card from Ubuntu HIV Clinic", with the day and the clerk. Withdrawn items are printed too. README.md says that evidence is never erased, and SPEC.md that members see only their own.
- **The preview warns against the letters that would keep a level.** With two letters that expire on one day, the first fresh letter from either source gets "There's already one of these from that source, so the two count as one." A clerk could turn both away, though together they keep Community for another year.
- **Any clerk can enable a member whom the head librarian has disabled.** README.md gives disabling as a way to shut out a stranger who got a card's link, and doesn't say who may undo it.
- **A new card's check for namesakes misses some.** Of six cards for Sipho Dlamini it lists four, and doesn't say that there are more. "Zoe Mary O'Brien" doesn't find "Zoe O'Brien". Two cards can't be joined afterwards.
