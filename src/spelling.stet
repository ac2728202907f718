// Compares what people type or paste by how it reads.
import unicode

const dot_above: Char = '\u{307}'

// Names have the same key if they differ only in case, in the spacing between their words, in how
// an accent is encoded, by characters that can't be seen, or by those that `plain_form` replaces.
pub fn name_key(name: Str) -> Text {
  visible = unicode.split_where(name, is_hidden).join("")
  folded = unicode.nfd(unicode.name_key(unicode.words(visible).join(" ")))

  // A Turkish İ is now an i and a separate dot, which may come after another accent.
  var key = "", base: Char = ' '
  for char in folded.chars {
    plain = plain_form(char)
    if unicode.category(plain) is not :nonspacing_mark { base = plain }
    if not (base == 'i' and plain == dot_above) { key.push_char(plain) }
  }

  key
}

fn plain_form(char: Char) -> Char {
  match char {
    '\u{2010}'..='\u{2015}' | '\u{2212}' => '-'
    '‘' | '’' => '\''
    '“' | '”' => '"'
    'ı' => 'i'
    else => char
  }
}

// True if the name reads as a column's heading, whose `key` is in ASCII. This is asked of every
// cell in a file, so it rules most of them out by a character or two.
pub fn has_key(name: Str, key: Str) -> Bool {
  name.chars.all(char => may_be_in_key(char, key)) and name_key(name) == key
}

// False only if no name with this character can have the key. That's safe because each character
// puts its own key into the name's, and a space's or a hidden character's is empty. `dot_above`
// always passes, since `name_key` keeps it when it's alone but drops it after an i. Accents that
// are stacked can be reordered too, but an ASCII key has none.
fn may_be_in_key(char: Char, key: Str) -> Bool {
  match char {
    '!'..='~' => key.chars.has(char.lower_ascii())
    else => char == dot_above or key.contains(name_key("{char}"))
  }
}

pub fn looks_blank(text: Str) -> Bool {
  unicode.trim_where(text, char => char.is_space() or is_hidden(char)).is_empty()
}

// A tag character can be seen, since tags are all that tell Scotland's flag from England's.
fn is_hidden(char: Char) -> Bool {
  unicode.is_default_ignorable(char) and char is not '\u{e0020}'..='\u{e007f}'
}
