import calls { Edit, Seen }
import server/access_test { Customer }
import server/request_search
import server/scenarios { Reply, TestClient, anonymous, checkpoint, wait }
import server/two_worlds
import ./cards
import ./desk
import ./evidence { NewEvidence }
import ./helpers/card_setup { brought, details_for, head_with_levels, number_of, record_all }
import ./helpers/lending { lend_all, loan_id }
import ./helpers/users { id_of, invited, joined, mailed_code, signed_in }
import ./holders
import ./impact
import ./kinds { KindDetails }
import ./levels
import ./loans { Followed, Title }
import ./main { play }
import ./people
import ./reset
import ./sources

// This fails if a user can see or change what's another's, or use what's only for staff. It finds
// each export by itself. What's meant for everyone is listed here.
test "each route keeps users apart" with scenarios {
  set_time_limit(5m)
  access_test.run(play_with_levels, set_up_users, [
    :shared("/_calls/account/join"),
    :shared("/_calls/reset/*"),
    :shared("/_calls/kinds/list"),
    :shared("/_calls/levels/scheme"),
  ])
}

// The test above lets a `:shared` route send anything. This one plays a scene twice, changing only
// a secret, and fails if any route then sends an outsider something different.
test "only staff can tell what a member's email address is" with scenarios {
  set_time_limit(5m)
  two_worlds.run(play, worlds => {
    (admin, (bo, _)) = (signed_in("admin"), invited("bo"))
    _ = worlds.secretly_either(
      owner: admin,
      outsiders: [bo, anonymous()],
      () => admin.post_call(Server.people.invite("Ann", "ann@example.com", :member)),
      () => admin.post_call(Server.people.invite("Ann", "amy@example.com", :member)),
    )
    probe_as(bo, number_of(admin), 403)
    probe_as(anonymous(), number_of(admin), 401)
  })
}

test "a member can't tell what evidence another has, or whether they have any" with scenarios {
  set_time_limit(5m)
  two_worlds.run(play, worlds => {
    (head, ann, bo) = (head_with_levels(), joined("ann"), joined("bo"))
    (cy, _) = invited("cy")  // This shows two_worlds how a mailed link is used.
    recording = Server.evidence.record(number_of(ann), brought("school", "Luhlaza High"))
    _ = worlds.secretly(
      owner: ann,
      outsiders: [bo, cy, anonymous()],
      () => head.post_call(recording),
    )
    record_all(head, bo, [brought("school", "luhlaza high")])
    probe_as(bo, number_of(ann), 403)
    probe_as(cy, number_of(ann), 403)
    probe_as(anonymous(), number_of(ann), 401)
  })
}

test "a member can't tell what an item that was withdrawn from their card was" with scenarios {
  set_time_limit(5m)
  two_worlds.run(play, worlds => {
    (head, ann) = (head_with_levels(), joined("ann"))
    (cy, _) = invited("cy")  // This shows two_worlds how a mailed link is used.
    number = number_of(ann)
    _ = worlds.secretly_either(
      owner: head,
      outsiders: [ann, cy, anonymous()],
      () => misplace(head, number, brought("clinic", "Ubuntu HIV Clinic", "2027-06-30")),
      () => misplace(head, number, brought("school", "Luhlaza High", "2027-03-01")),
    )
    record_all(head, ann, [brought("clinic", "Ubuntu HIV Clinic", "2027-04-01")])
    _ = head.send(Server.desk.card(number))
    probe_as(ann, number, 403)
    probe_as(cy, number, 403)
    probe_as(anonymous(), number, 401)
  })
}

fn misplace(staff: TestClient, number: Str, item: NewEvidence) -> Reply {
  staff.send(Server.evidence.record(number, item))
  staff.post_call(Server.evidence.withdraw(number, 1, "Wrong card"))
}

test "a member can't tell what another has borrowed, or whether they have" with scenarios {
  set_time_limit(5m)
  two_worlds.run(play, worlds => {
    (head, ann, bo) = (head_with_levels(), joined("ann"), joined("bo"))
    (cy, _) = invited("cy")  // This shows two_worlds how a mailed link is used.
    lending = Server.loans.lend(number_of(ann), "B001", "Long Walk to Freedom")
    _ = worlds.secretly(owner: ann, outsiders: [bo, cy, anonymous()], () => head.post_call(lending))
    lend_all(head, number_of(bo), ["B002"])
    for outsider in [copy bo, copy cy] {
      probe_as(outsider, number_of(ann), 403)
      expect outsider.post_call(Server.loans.renew("B001", "")).status() == 404
      expect outsider.post_call(Server.loans.return_scanned("B001")).status() == 403
    }

    probe_as(anonymous(), number_of(ann), 401)
  })
}

test "a member can't tell whose their book was, or who it was passed on to" with scenarios {
  set_time_limit(5m)
  two_worlds.run(play, worlds => {
    (head, ann, bo) = (head_with_levels(), joined("ann"), joined("bo"))
    (cy, _) = invited("cy")  // This shows two_worlds how a mailed link is used.
    (gogo, thabo) = (head.send(Server.desk.issue("Gogo")), head.send(Server.desk.issue("Thabo")))
    (from, to) = (number_of(bo), number_of(ann))
    lend_all(head, from, ["B001"])
    _ = worlds.secretly_either(
      owner: head,
      outsiders: [ann, bo, cy, anonymous()],
      () => pass_by_way_of(head, from, gogo, "Maru", to),
      () => pass_by_way_of(head, from, thabo, "Mhudi", to),
    )
    _ = head.send(Server.desk.card(gogo))
    for outsider in [copy ann, copy bo, copy cy] {
      probe_as(outsider, gogo, 403)
      expect outsider.post_call(Server.loans.renew("B001", "")).status() == 404
    }

    probe_as(anonymous(), gogo, 401)
  })
}

// The middle card gets B001 from one member, and another member gets its B002.
fn pass_by_way_of(staff: TestClient, from: Str, middle: Str, title: Title, to: Str) -> Reply {
  _ = staff.send(Server.loans.lend(middle, "B002", title))
  _ = staff.send(Server.loans.lend_instead(middle, "B001", title, loan_id(staff, from, "B001")))
  staff.post_call(Server.loans.lend_instead(to, "B002", "", loan_id(staff, middle, "B002")))
}

test "no other member can tell why a card was taken back, even the one that it was taken from"
    with scenarios {
  set_time_limit(5m)
  two_worlds.run(play, worlds => {
    (head, (ann, id), bo) = (head_with_levels(), invited("ann"), joined("bo"))
    number = number_of(ann)
    _ = worlds.secretly_either(
      owner: head,
      outsiders: [ann, bo, anonymous()],
      () => head.post_call(Server.holders.take_back(number, id, "Wrong address")),
      () => head.post_call(Server.holders.take_back(number, id, "Stolen tablet")),
    )
    probe_as(ann, number, 401)
    probe_as(bo, number, 403)
    probe_as(anonymous(), number, 401)
  })
}

// two_worlds can't make up these requests, so each outsider sends them in the scene.
fn probe_as(outsider: TestClient, number: Str, status: Int) {
  previewing = Server.evidence.preview(number, brought("school", "Luhlaza High"))
  expect outsider.post_call(previewing).status() == status
  expect outsider.post_call(Server.holders.take_back(number, "", "Lost")).status() == status
  following = Server.loans.fates_of(number, [Followed { barcode: "B001", loan_id: "" }])
  expect outsider.post_call(following).status() == status
  expect outsider.post_call(Server.levels.start_from_suggestion()).status() == status
}

// List what a lower role may use after `except`, so that a route that's added later is refused too.
const only_for_staff = """
  /_calls/people/* /_calls/kinds/* /_calls/levels/* /_calls/evidence/* /_calls/desk/*
  /_calls/sources/* /_calls/holders/* /_calls/impact/* /_calls/loans/*
  except /_calls/kinds/list /_calls/levels/scheme /_calls/loans/renew
  """

const only_for_the_head = """
  /_calls/people/* /_calls/kinds/* /_calls/levels/* /_calls/sources/* /_calls/impact/*
  /_calls/holders/account /_calls/holders/take_back
  except /_calls/kinds/list /_calls/levels/scheme /_calls/sources/list
  /_calls/people/list /_calls/people/invite /_calls/people/invite_again
  /_calls/people/withdraw /_calls/people/set_disabled
  """

fn play_with_levels(scene: fn()) {
  play(() => {
    _ = head_with_levels()
    scene()
  })
}

// This is called for each of two users, on one server. If the test can't make an export work, it
// prints a line to add here, and a release waits for that.
fn set_up_users(name: Str) -> Customer {
  (user, signed_out, admin) = (joined(name), joined("old-{name}"), signed_in("admin"))
  expect signed_out.post("/_calls/sign_out", "").status() == 204
  ((clerk, _), (leaver, leaver_id)) =
    (invited("clerk-{name}", :staff), invited("left-{name}", :staff))
  record_all(clerk, user, [brought("letter", "{name}'s church")])
  record_all(clerk, leaver, [brought("letter", "left-{name}'s church")])
  _ = clerk.send(Server.loans.lend(number_of(user), "{name}-1", "{name}'s book"))
  wait(24h)  // A loan can't be renewed on the day that it's made.
  borrowed = copy user.send(Server.cards.mine()).loans[0]
  walk_in = clerk.send(Server.desk.issue("walk-in-{name}"))
  lend_all(clerk, walk_in, ["walk-in-{name}-1", "walk-in-{name}-2"])
  clerk.send(Server.holders.invite(walk_in, "typo-{name}@example.com"))
  clerk.send(Server.people.invite("slow-{name}", "slow-{name}@example.com", :member))
  admin.send(Server.people.set_role(id_of(admin, "old-{name}"), :staff))
  astray = number_of(joined("astray-{name}"))

  // These only work once, so they come after the roles are given, for everyone to try first.
  admin.send(Server.people.withdraw(id_of(admin, "typo-{name}")))
  admin.send(Server.people.invite_again(id_of(admin, "slow-{name}")))
  admin.send(Server.holders.take_back(astray, id_of(admin, "astray-{name}"), "Not {name}'s"))
  admin.send(Server.sources.merge("left{name}schurch", "{name}schurch"))
  _ = user.send(Server.loans.renew(borrowed.barcode, borrowed.id))
  _ = admin.send(Server.loans.return_scanned("walk-in-{name}-1"))
  shown = "walk-in-{name}-2".upper_ascii()
  _ = admin.send(Server.loans.return_shown(shown, loan_id(admin, walk_in, shown)))
  passed = "walk-in-{name}-3".upper_ascii()
  lend_all(admin, walk_in, [passed])
  _ = admin.send(Server.loans.lend_instead(astray, passed, "", loan_id(admin, walk_in, passed)))
  change_the_scheme(admin, number_of(user))
  Customer {
    people: [user],
    staff: [copy admin, copy clerk],  // They may see every user's data.
    staff_only: [only_for_staff],
    refused: [(signed_out, "/_calls/cards/mine"), (clerk, only_for_the_head)],
    leavers: [(leaver, admin.new_call(Server.people.set_disabled(leaver_id, true)))],
  }
}

// The test can't make up these requests. What they save is public, so it has no user's name in it.
fn change_the_scheme(head: TestClient, label: Str) {
  kind = KindDetails { name: "Kind {label}" }
  kind_id = head.send(Server.kinds.add(kind))
  edited = KindDetails { ..kind, hint: "Ask at the desk.", max_months: 6 }
  _ = head.send(Server.kinds.update(kind_id, Edit.of(kind, edited)))

  top = details_for("Top", 99, [["letter"]])
  _ = head.send(Server.impact.of_saving(none, top))
  head.send(Server.levels.add(top))
  top_id = copy head.send(Server.levels.scheme()).ladder.levels[3].id
  head.send(Server.levels.remove(top_id, Seen.of(top)))
}

// This sends generated requests as each kind of person, and fails if one breaks a rule or panics.
test "no request breaks a rule" (seed: request_search.Seed) with scenarios {
  set_time_limit(5m)
  left_to_the_next = ["POST /_calls/levels/start_from_suggestion", "POST /_calls/people/withdraw"]
  request_search.run(play_with_levels, seed, set_up_users, except: left_to_the_next)
}

// The search above never sees a library with no levels, and seldom finds an invitation to withdraw.
test "no request breaks a rule in a new library" (seed: request_search.Seed) with scenarios {
  set_time_limit(5m)
  left_to_the_last = [
    "evidence/record", "evidence/withdraw", "holders/invite", "holders/rename", "holders/take_back",
    "kinds/update", "levels/add", "levels/remove", "loans/lend", "loans/lend_instead",
    "loans/renew", "loans/return_scanned", "loans/return_shown", "people/invite_again",
    "people/set_role", "reset/set_password", "sources/merge", "sources/separate",
  ]
  except = left_to_the_last.map(route => Text("POST /_calls/{route}"))
  request_search.run(play, seed, set_up_new_library, except: except, requests: 150)
}

fn set_up_new_library(name: Str) -> Customer {
  (admin, since) = (signed_in("admin"), checkpoint())
  admin.send(Server.people.invite(name, "{name}@example.com", :member))
  admin.send(Server.people.invite("typo-{name}", "typo-{name}@example.com", :member))
  admin.send(Server.people.withdraw(id_of(admin, "typo-{name}")))
  admin.send(Server.reset.set_password(mailed_code(name, since), "a-password"))
  Customer { people: [admin] }
}
