// Who evidence is from. Two letters from one source count as one, however its name was typed.
import text_search
import unicode

// Keeps only a name's letters and digits, without their case or accents.
pub fn key_for(name: Str) -> Text {
  var key = ""
  for letter in text_search.fold(unicode.nfkc(name)).chars {
    if unicode.is_letter(letter) or unicode.is_digit(letter) { key.push_char(letter) }
  }

  key
}

expect key_for("St. Mary’s  Church ") == key_for("st marys church")
expect key_for("Môreson Kliniek") == key_for("MORESON-KLINIEK")
expect key_for("Ward 18") != key_for("Ward 19")
expect key_for("?! …") == ""
