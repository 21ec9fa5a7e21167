// Taking a card back from the account that it went to.
import test_tabs { BrowserTab, css }
import server/scenarios { TestClient, anonymous, checkpoint, kill, start, wait }
import ./account { mailed_code, signed_in }
import ./cards
import ./desk { walk_in }
import ./evidence { brought }
import ./holders
import ./levels { head_with_levels }
import ./main { play }
import ./people { id_of, invited }
import ./reset

// Sends the card to that name's address, and returns whoever accepts it there.
pub fn put_online(staff: TestClient, number: Str, name: Str) -> TestClient {
  since = checkpoint()
  staff.send(Server.holders.invite(number, "{name}@example.com"))
  anonymous().send(Server.reset.set_password(mailed_code(name, since), "a-password"))
  signed_in(name)
}

// Gogo's card has two letters on it, and a stranger at typo@example.com has accepted it.
data Mishap { head: TestClient, sam: TestClient, stranger: TestClient, number: Text }

fn mishap() -> Mishap {
  (head, (sam, _)) = (head_with_levels(), invited("sam", :staff))
  number = walk_in(sam, "Gogo", [brought("letter", "St Mary's"), brought("letter", "Ward 18")])
  stranger = put_online(sam, number, "typo")
  Mishap { head, sam, stranger, number }
}

fn open_the_form(head: TestClient, number: Str) -> BrowserTab {
  tab = head.open_tab("/desk/{number}")
  tab.click("More")
  tab.click("Take the card back")
  tab
}

fn send_the_form(tab: BrowserTab, reason: Str) {
  tab.type("Reason", reason)
  tab.click("Take it back")
}

fn can_sign_in(name: Str) -> Bool {
  anonymous().post_call(Server.account.sign_in("{name}@example.com", "a-password")).status() == 200
}

test "a card that went to a stranger is taken back, and its holder then gets it online"
    with scenarios, test_tabs {
  play(() => {
    Mishap { head, sam, stranger, number } = mishap()
    left_open = stranger.open_tab("/", browser: "stranger")
    expect left_open.screen().contains("St Mary's")
    if each(false, true) {
      sam.send(Server.people.set_disabled(id_of(sam, "typo"), true))
    }

    office = open_the_form(head, number)
    expect office.has_text(css("dialog"), "typo@example.com")
    send_the_form(office, "Wrong address")
    expect office.is_visible("Issued on 1 March 2027, used only at the desk")
    wait(5s)
    for part in ["Gogo", number, "Community", "St Mary's", "Wrong address"] {
      expect not left_open.screen().contains(part)
    }

    gogo = put_online(sam, number, "gogo")
    if each(false, true) {
      kill()
      start([])
    }

    expect not can_sign_in("typo")
    expect stranger.send(Server.cards.mine()) fails e and e.kind is :signed_out
    phone = gogo.open_tab("/", browser: "phone")
    for tab in [copy phone, sam.open_tab("/desk/{number}")] {
      expect tab.has_text(css(".face"), "Gogo") and tab.has_text(css(".face"), number)
      expect tab.is_visible("Community until 31 December 2027")
      expect tab.texts(css(".evidence .what"))
        == ["Community letter from Ward 18", "Community letter from St Mary's"]
      expect tab.texts(css(".take-backs li"))
        == ["Taken back by Head librarian on 1 March 2027: Wrong address"]
    }

    expect phone.received_text().contains("Wrong address")
    expect not phone.received_text().contains("typo@example.com")
  })
}

// ## Whatever has happened to the account

type Mistake = send | accept | disable | enable | make_staff | undo | restart
type Mistakes = List<Mistake> where it.size <= 8

// Where a card has got to, going by what the desk has done. `sent` counts its wrong addresses.
data Trail { account: Stage = :no_account, sent: Int = 0, take_backs: Int = 0 }
type Stage = no_account | waiting(code: Text) | accepted

fn Trail.follow(edit self, head: TestClient, number: Str, mistake: Mistake) {
  name: Text = "typo-{@sent}"
  match (mistake, copy @account) {
    (:restart, _) => {
      kill()
      start([])
    }
    (:send, :no_account) => {
      since = checkpoint()
      @sent += 1
      head.send(Server.holders.invite(number, "typo-{@sent}@example.com"))
      @account = :waiting(mailed_code("typo-{@sent}", since))
    }
    (_, :no_account) | (:send, _) | (:accept, :accepted) => {}
    (:accept, :waiting(code)) => {
      // Disabling someone ends their link.
      accepting = anonymous().post_call(Server.reset.set_password(code, "a-password"))
      if accepting.status() == 200 { @account = :accepted }
    }
    (:disable | :enable, _) =>
      head.send(Server.people.set_disabled(id_of(head, name), mistake is :disable))
    (:make_staff, _) => head.send(Server.people.set_role(id_of(head, name), :staff))
    (:undo, :waiting(_)) => {
      head.send(Server.people.withdraw(id_of(head, name)))
      @account = :no_account
    }
    (:undo, :accepted) => {
      head.send(Server.people.set_role(id_of(head, name), :member))
      send_the_form(open_the_form(head, number), "Wrong address")
      @take_backs += 1
      @account = :no_account
    }
  }
}

test "no run of mistakes keeps a card from its holder, or costs it anything" (
  is_accepted: Bool,
  mistakes: Mistakes,
) with scenarios, test_tabs {
  set_time_limit(2m)
  play(() => {
    head = head_with_levels()
    number = walk_in(head, "Gogo", [brought("school", "Luhlaza"), brought("letter", "Ward 18")])
    before = head.send(Server.desk.card(number)).report
    first: List<Mistake> = if is_accepted { [:send, :accept] } else { [:send] }
    var trail = Trail {}
    for mistake in first + mistakes + [Mistake.undo] { trail.follow(head, number, mistake) }

    gogo = put_online(head, number, "gogo")
    after = gogo.send(Server.cards.mine())
    expect (after.number, after.name, after.level, after.drop, after.evidence)
      == (before.number, before.name, before.level, before.drop, before.evidence)
    expect gogo.open_tab("/", browser: "phone").count(css(".take-backs li")) == trail.take_backs
    for n in 1..=trail.sent { expect not can_sign_in("typo-{n}") }
  })
}
