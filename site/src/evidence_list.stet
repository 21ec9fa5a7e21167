// What a person has brought, and whether each item counts today.
import time
import ../../share/dates
import ../../src/cards { CardReport, Details, ShownEvidence, Signature, Status }
import ../../src/desk { Signers }

table status_label(status: Status) -> Str {
  :counts        => "Counts"
  :repeat        => "Same source, counted once"
  :not_asked_for => "No level asks for this"
  :expired       => "Expired"
  :withdrawn     => "Withdrawn"
}

// Only the desk has `signers` and `withdrawn`. `buttons` is drawn at the end of each row.
pub view EvidenceList(
  report: CardReport,
  signers: Map<Int, Signers> = Map(),
  withdrawn: Map<Int, Details> = Map(),
  buttons: view(ShownEvidence),
) {
  if report.evidence.is_empty() {
    <p class="empty">"Nothing has been recorded yet."</p>
  }
  <ul class="list evidence">
    for item in report.evidence.sorted_by(it => Int(it.status)) {
      details = item.details else withdrawn.get(item.id)
      <li
        class.past={item.status is :expired | :withdrawn}
        class.desk-only={withdrawn.has(item.id)}
      >
        <div>
          if details is some(it) {
            <p class="what"><strong>{it.kind}</strong>" from {it.source}"</p>
          }
          if item.details is none { <p class="unnamed">"A withdrawn item"</p> }
          <small>
            "Recorded by " <Signed by={item.recorded} number={signers.get(item.id)?.recorded}/>
          </small>
          if item.withdrawn is some(by) {
            <small>
              "Withdrawn by " <Signed by={by} number={signers.get(item.id)?.withdrawn}/>
              ": {item.reason else ""}"
            </small>
          }
        </div>
        if details is some(it) {
          <Expiry expires={it.expires} status={item.status} today={report.today}/>
        }
        <span class="badge" class.success={item.status is :counts}>
          {status_label(item.status)}
        </span>
        buttons(item)
      </li>
    }
  </ul>
}

view Signed(by: Signature, number: Text?) {
  {by.name}
  if number is some(card) {
    <span class="signer">" (" <a href="/desk/{card}">"card {card}"</a> ")"</span>
  }
  " on {dates.written(by.day)}"
}

view Expiry(expires: time.Date?, status: Status, today: time.Date) {
  if expires is some(day) {
    <span class="expiry" class.warning={status is :counts and dates.is_soon(day, today)}>
      "Until {dates.written(day)}"
    </span>
  } else {
    <span class="expiry">"Doesn't expire"</span>
  }
}
