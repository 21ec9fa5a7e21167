// The books that are out on a card. Its holder and the desk see the same.
import ../../share/dates
import ../../src/cards { CardReport, Room, ShownLoan }

pub view LoanCount(report: CardReport) {
  <p class="loan-count">
    <b>"{report.loans.size} of {report.level.limit}"</b>
    " out. "
    <span class.warning={report.room is :must_return(_)}>{describe(report.room)}</span>
  </p>
}

table describe(room: Room) -> Text {
  :may_borrow(more)   => "This card can borrow {more} more."
  :must_return(first) => "{first} must come back before this card can borrow."
}

// `buttons` is drawn at the end of each row.
pub view LoanList(loans: [ShownLoan], buttons: view(ShownLoan)) {
  if loans.is_empty() { <p class="muted">"No books are out."</p> }
  <ul class="list loans" tabindex="-1">
    for loan in loans {
      <li>
        <div>
          <p class="book">
            <strong>{loan.barcode}</strong>
            if not loan.title.is_blank() { " {loan.title}" }
          </p>
          <small>
            <span class.danger={loan.is_overdue}>"Due {dates.written(loan.due)}"</span>
            ", {loan.renewals_left.with_noun("renewal", "renewals")} left"
          </small>
        </div>
        <span class="row">
          if loan.is_overdue { <span class="badge danger">"Overdue"</span> }
          buttons(loan)
        </span>
      </li>
    }
  </ul>
}
