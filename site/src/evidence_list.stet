// What a person has brought, and whether each item counts today.
import time
import ../../share/dates
import ../../src/cards { CardReport, ShownEvidence, Status }

table status_label(status: Status) -> Str {
  :counts        => "Counts"
  :repeat        => "Same source, counted once"
  :not_asked_for => "No level asks for this"
  :expired       => "Expired"
  :withdrawn     => "Withdrawn"
}

// `buttons` is drawn at the end of each row.
pub view EvidenceList(report: CardReport, buttons: view(ShownEvidence)) {
  if report.evidence.is_empty() {
    <p class="empty">"Nothing has been recorded yet."</p>
  }
  <ul class="list evidence">
    for item in report.evidence.sorted_by(it => Int(it.status)) {
      <li class.past={item.status is :expired | :withdrawn}>
        <div>
          <p class="what"><strong>{item.kind}</strong>" from {item.source}"</p>
          <small>"Recorded by {item.recorded.name} on {dates.written(item.recorded.day)}"</small>
          if item.withdrawn is some(by) {
            <small>
              "Withdrawn by {by.name} on {dates.written(by.day)}: {item.reason else ""}"
            </small>
          }
        </div>
        <Expiry item={item} today={report.today}/>
        <span class="badge" class.success={item.status is :counts}>
          {status_label(item.status)}
        </span>
        buttons(item)
      </li>
    }
  </ul>
}

view Expiry(item: ShownEvidence, today: time.Date) {
  if item.status is :withdrawn { return }
  if item.expires is some(day) {
    <span class="expiry" class.warning={item.status is :counts and dates.is_soon(day, today)}>
      "Until {dates.written(day)}"
    </span>
  } else {
    <span class="expiry">"Doesn't expire"</span>
  }
}
