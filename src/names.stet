// When two kinds of evidence, or two levels, have the same name.
import unicode

// Case makes no difference, and any run of white space counts as one space, as it does on a page.
pub fn are_same(a: Str, b: Str) -> Bool { key_for(a) == key_for(b) }

fn key_for(name: Str) -> Text { unicode.name_key(unicode.words(name).join(" ")) }
