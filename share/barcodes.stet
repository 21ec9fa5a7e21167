// There's no catalogue, so a book is its barcode.
import unicode

// A barcode is only saved like this, so that one book can't go by two.
pub fn is_barcode(text: Str) -> Bool {
  1 <= text.size <= 32 and text.bytes.all(it => it is 'A'..='Z' | '0'..='9' | '-')
}

// Capitals and surrounding white space make no difference.
pub fn read(typed: Str) -> Text? {
  claim if result is some(barcode) { is_barcode(barcode) }

  barcode = unicode.trim(typed).upper_ascii()
  if is_barcode(barcode) { barcode } else { none }
}

test read {
  "B001"                              => "B001"
  " b001 "                            => "B001"
  "\t\u{a0}978-0-az\r\n"              => "978-0-AZ"
  "-"                                 => "-"
  "12345678901234567890123456789012 " => "12345678901234567890123456789012"
  "123456789012345678901234567890123" => none
  ""                                  => none
  "  "                                => none
  "B 01"                              => none
  "B_01"                              => none
  "É1"                                => none
  "ß1"                                => none
}
