// Compares what people type or paste by how it reads.
import unicode

// Names have the same key if they differ only in case, in the spacing between their words, in how
// an accent is encoded, or by characters that can't be seen.
pub fn name_key(name: Str) -> Text {
  visible = unicode.split_where(name, is_hidden).join("")
  unicode.name_key(unicode.words(visible).join(" "))
}

pub fn looks_blank(text: Str) -> Bool {
  unicode.trim_where(text, char => char.is_space() or is_hidden(char)).is_empty()
}

// A tag character can be seen, since tags are all that tell Scotland's flag from England's.
fn is_hidden(char: Char) -> Bool {
  unicode.is_default_ignorable(char) and char is not '\u{e0020}'..='\u{e007f}'
}
