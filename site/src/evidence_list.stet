// What a person has brought, and whether each item counts today.
import time
import ../../share/dates
import ../../src/cards { CardReport, ShownEvidence, Signature, Status }
import ../../src/desk { Signers }

table status_label(status: Status) -> Str {
  :counts        => "Counts"
  :repeat        => "Same source, counted once"
  :not_asked_for => "No level asks for this"
  :expired       => "Expired"
  :withdrawn     => "Withdrawn"
}

// Only the desk has `signers`. `buttons` is drawn at the end of each row.
pub view EvidenceList(
  report: CardReport,
  signers: Map<Int, Signers> = Map(),
  buttons: view(ShownEvidence),
) {
  if report.evidence.is_empty() {
    <p class="empty">"Nothing has been recorded yet."</p>
  }
  <ul class="list evidence">
    for item in report.evidence.sorted_by(it => Int(it.status)) {
      <li class.past={item.status is :expired | :withdrawn}>
        <div>
          <p class="what"><strong>{item.kind}</strong>" from {item.source}"</p>
          <small>
            "Recorded by " <Signed by={item.recorded} number={signers.get(item.id)?.recorded}/>
          </small>
          if item.withdrawn is some(by) {
            <small>
              "Withdrawn by " <Signed by={by} number={signers.get(item.id)?.withdrawn}/>
              ": {item.reason else ""}"
            </small>
          }
        </div>
        <Expiry item={item} today={report.today}/>
        <span class="badge" class.success={item.status is :counts}>
          {status_label(item.status)}
        </span>
        buttons(item)
      </li>
    }
  </ul>
}

view Signed(by: Signature, number: Text?) {
  {by.name}
  if number is some(card) {
    <span class="signer">" (" <a href="/desk/{card}">"card {card}"</a> ")"</span>
  }
  " on {dates.written(by.day)}"
}

view Expiry(item: ShownEvidence, today: time.Date) {
  if item.status is :withdrawn { return }
  if item.expires is some(day) {
    <span class="expiry" class.warning={item.status is :counts and dates.is_soon(day, today)}>
      "Until {dates.written(day)}"
    </span>
  } else {
    <span class="expiry">"Doesn't expire"</span>
  }
}
