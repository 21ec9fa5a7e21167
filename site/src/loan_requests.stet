// What a scan or a button asks of a book.
import ../../share/barcodes
import ../../share/loan_codes { NamedLoan }
import ../../src/cards { ShownLoan }
import ../../src/loans { Title }

// `number` is that of the card whose screen it's for.
pub type Request =
  | lend(number: Text, scanned: Text, title: Title)
  | lend_instead(number: Text, clash: Clash)
  | return_scanned(scanned: Text)
  | return_shown(number: Text, loan: ShownLoan)
  | renew(number: Text, loan: ShownLoan)

// A scan that was refused since its book is out. `out_to` is the sentence that says who has it.
pub data Clash { scanned: Text, title: Title, loan: NamedLoan, out_to: Text }

pub fn Request.book(self) -> Text {
  book_name(match self {
    :lend(_, scanned, _) | :return_scanned(scanned) => scanned
    :lend_instead(_, clash) => clash.scanned
    :return_shown(_, loan) | :renew(_, loan) => loan.barcode
  })
}

// What an answer calls the book. What isn't a barcode is quoted.
pub fn book_name(scanned: Str) -> Text { barcodes.read(scanned) else "“{scanned}”" }
