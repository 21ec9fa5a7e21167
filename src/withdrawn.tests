// A withdrawn item may have been someone else's, so only the desk's screen says what it was.
import test_tabs { css }
import server/scenarios { wait }
import ./evidence
import ./helpers/card_setup { brought, number_of, record_all }
import ./helpers/lending { Library, library }
import ./main { play }

test "a withdrawn item's kind, source and expiry date are only on the desk's screen"
    with scenarios, test_tabs {
  set_time_limit(2m)  // Print styles need Chromium.
  play(() => {
    Library { sam, ann, .. } = library()
    record_all(sam, ann, [
      brought("clinic", "Ubuntu HIV Clinic", "2027-06-30"),
      brought("letter", "St Mary's", "2027-03-01"),
    ])
    sam.send(Server.evidence.withdraw(number_of(ann), 1, "Wrong card"))
    wait(24h)
    for_ann: List<Text> = [
      "Community letter from St Mary's Recorded by sam on 1 March 2027 Until 1 March 2027 Expired",
      "A withdrawn item Recorded by sam on 1 March 2027 Withdrawn by sam on 1 March 2027: Wrong card Withdrawn",
    ]

    phone = ann.open_tab("/", browser: "phone")
    expect phone.texts(css(".evidence li")) == for_ann
    expect phone.received_text().contains("Wrong card")
    expect not ["Ubuntu", "2027-06-30"].any(word => phone.received_text().contains(word))

    tab = sam.open_tab("/desk/{number_of(ann)}")
    expect tab.texts(css(".evidence .what"))
      == ["Community letter from St Mary's", "Clinic card from Ubuntu HIV Clinic"]
    expect tab.texts(css(".evidence .expiry")) == ["Until 1 March 2027", "Until 30 June 2027"]
    tab.set_printing(true)
    expect tab.texts(css(".evidence li")) == for_ann and not tab.screen().contains("Ubuntu")
  })
}
