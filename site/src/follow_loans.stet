// A refusal may only name a borrower while their loan lasts, so the page asks what becomes of it.
import ../../src/loans { Followed }
import ./answers
import ./loan_requests { Clash, book_name }

// Keeps the refusals on that card's screen up to date.
pub view FollowLoans(number: Text) {
  live clashes = answers.below_form(:card(number)).filter_map(it => it.news.clash_so_far()?.clash)

  if not @clashes.is_empty() { <FollowClashes number={number} clashes={@clashes}/> }
}

view FollowClashes(number: Text, clashes: List<Clash>) {
  live fates = Server.loans.fates_of(number, clashes.map(it => Followed {
    barcode: book_name(it.scanned),
    loan_id: it.loan.id,
  }))

  task learn {
    run while @fates is some(latest)

    for at, fate in latest {
      if fate is not :still_out { answers.learn_fate(clashes[at], fate) }
    }
  }
}
