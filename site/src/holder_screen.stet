// One person's card, at the desk.
import ../../src/desk
import ./card_summary { CardSummary }
import ./evidence_list { EvidenceList }
import ./layout { Shell }

view HolderScreen(number: Text) at "/desk/{number}" in Shell {
  live report = await Server.desk.card(number)

  <title>"Card {number}"</title>
  <header>
    <hgroup><h1>{@report.name}</h1><p>"Card {number}"</p></hgroup>
  </header>
  <CardSummary report={@report}/>
  <section>
    <h2>"Evidence"</h2>
    <EvidenceList report={@report}/>
  </section>
}
