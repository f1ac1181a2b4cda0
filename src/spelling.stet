// Tells whether two group names differ only in spaces or capitals.
import unicode

pub spec fn look_alike(a: Str, b: Str) -> Bool { a != b and plain_spelling(a) == plain_spelling(b) }

// The name's words, without capitals and with one space between them. `unicode.name_key` won't do:
// it keeps the spaces inside a name, and ignores how an accent was typed.
pub fn plain_spelling(name: Str) -> Text { unicode.fold_simple(unicode.words(name).join(" ")) }
