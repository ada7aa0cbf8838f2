// When two names count as the same. A name is kept as it was typed, and only compared in these
// forms.
import unicode

// The name with one plain space between its words. Unicode doesn't count a zero-width space as
// white space, but it comes with copied text just as the others do.
pub fn single_spaced(name: Str) -> Text { unicode.words(name.replace("\u{200b}", " ")).join(" ") }

// Names that differ only in their capitals, or in the kind or number of their spaces, share a key.
pub fn name_key(name: Str) -> Text { unicode.name_key(single_spaced(name)) }
