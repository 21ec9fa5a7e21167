// A library that has saved what this build would refuse. It has to start, and go on working.
import calls { Edit }
import time
import server/private_rows { Private }
import server/rules
import server/saved_state
import server/scenarios { TestClient, run_command, start }
import server/store
import ../share/ladder { Ladder, level, only_basic }
import ./evidence
import ./helpers/card_setup { brought, rename_kind, rename_level, report_on }
import ./helpers/lending { lend_all, loans_on }
import ./helpers/users { signed_in }
import ./impact
import ./kinds { KindDetails }
import ./levels { LevelDetails }
import ./main
import ./state { Evidence, Kind, PersonName, Stamp }

// What was saved before cards could be taken back, with none of the rules.
type EarlierState {
  ladder: Ladder = only_basic(),
  kinds: store.Table<Text, Kind> = store.Table(),
  cards: store.Table<Text, EarlierCard> = store.Table(),
  evidence: store.Table<(Text, Int), Private<Evidence>> = store.Table(),
}

data EarlierCard { name: PersonName, account_id: Text?, issued: time.Date }

EarlierState is store.Tables

EarlierState is saved_state.Stored {
  fn rules(_before: EarlierState, _after: EarlierState, edit _tx: saved_state.Tx) {}
}

const earlier_database = saved_state.Database<EarlierState>.new()

fn fill(edit db: EarlierState) {
  day = time.Date { year: 2027, month: 1, day: 1 }
  db.kinds.insert("letter", Kind { name: "Letter two", hint: "", max_months: none })
  db.kinds.insert("twin", Kind { name: "Letter\ntwo", hint: "", max_months: none })
  twins = [level("Top two", 5, [["letter"]]), level("Top  two", 7, [["twin"]])]
  db.ladder = Ladder { levels: db.ladder.levels + twins }
  db.cards.insert("100001", EarlierCard { name: "Sam", account_id: "sam", issued: day })
  db.cards.insert("100002", EarlierCard { name: "Gogo", account_id: none, issued: day })
  recorded = Stamp { account_id: "sam", day }
  letter = Evidence {
    kind_id: "letter",
    source: "Ward",
    source_key: "ward",
    expires: none,
    recorded,
  }

  for id in 1..=2_100 {
    db.evidence.insert(("100002", id), Private("100002", letter))
  }
}

fn earlier_build(_name: Str) -> u8 {
  with saved_state.Store = earlier_database.open() {
    earlier_database.change(rules.no_caller(), (db, _) => fill(edit db))
  } catch e {
    panic("it saves its rows: {e}")
  }

  0
}

// The scene is given the head librarian.
fn play_on_old_data(scene: fn(TestClient)) {
  settings: [Str] = ["ADMIN_EMAIL=admin@example.com", "ADMIN_PASSWORD=a-password"]
  scenarios.run(
    main.main,
    autostart: false,
    settings: settings,
    other_programs: earlier_build,
    () => {
      expect run_command("", program: "earlier").exit_code == 0
      start([])
      scene(signed_in("admin"))
    },
  )
}

test "a card that was saved with over 2,000 items opens, and they can be withdrawn" with scenarios {
  play_on_old_data(head => {
    head.send(Server.evidence.withdraw("100002", 2_100, "A repeat"))
    report = report_on(head, "100002")
    expect report.evidence.size == 2_100 and report.evidence[0].status is :withdrawn
    expect report.take_backs.is_empty()
    expect head.send(Server.evidence.record("100002", brought("letter", "St Mary's"))) fails e
      and e.message.starts_with("A card holds up to 2,000 items")
  })
}

test "two kinds that were saved with one name can each be changed or renamed" with scenarios {
  play_on_old_data(head => {
    for kind in head.send(Server.kinds.list()) {
      edited = KindDetails { ..kind.details, hint: "Ask at the desk." }
      expect head.send(Server.kinds.update(kind.id, Edit.of(kind.details, edited))) == edited
    }

    expect rename_kind(head, "twin", "Letter two") fails e and e.kind is :invalid
    rename_kind(head, each("letter", "twin"), "Note")
  })
}

test "two levels that were saved with one name can each be changed or renamed" with scenarios {
  play_on_old_data(head => {
    ids = head.send(Server.levels.scheme()).ladder.levels.map(it => Text(it.id))
    for id in ids {
      saved = head.send(Server.levels.details(id))
      edited = LevelDetails { ..saved, limit: saved.limit + 1 }
      expect head.send(Server.impact.of_saving(id, edited)) is not none
      expect head.send(Server.levels.update(id, Edit.of(saved, edited))) == edited
    }

    expect rename_level(head, ids[2], "Top two") fails e and e.kind is :invalid
    rename_level(head, ids[each(1, 2)], "Gold")
  })
}

test "a library that was saved before loans opens with nothing out, and can lend" with scenarios {
  play_on_old_data(head => {
    expect loans_on(head, "100002").is_empty()
    lend_all(head, "100002", ["B001"])
    expect loans_on(head, "100002") == ["B001 2027-03-22 2"]
  })
}
