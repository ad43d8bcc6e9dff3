// How the page's own searches compare text. A data_table's already goes a word at a time.
import text_search
import unicode

// Whether what's typed is in the text. A screen shows a run of spaces as one, so this does too.
pub fn contains(text: Str, typed: Str) -> Bool {
  text_search.contains(single_spaced(text), single_spaced(typed))
}

pub fn single_spaced(text: Str) -> Text { unicode.words(text).join(" ") }
