// When two names read the same.
import unicode

const braille_blank = "\u{2800}"
const dot_above = '\u{307}'
const virama = '\u{d4d}'

// What's left of a name without its case, and whatever else depends on how it was typed. It's empty
// if nothing in the name can be seen.
pub fn as_read(name: Str) -> Text {
  // A browser draws any run of spaces as one, and some characters not at all.
  visible = unicode.split_where(name, unicode.is_default_ignorable).join("")
  spaced = unicode.words(visible.replace(braille_blank, " ")).join(" ")

  // Turkish pairs I with ı and İ with i, so the dot on an i is ignored.
  var letters = "", base = Char(' ')
  for c in unicode.nfd(unicode.name_key(spaced)).replace("ı", "i").chars {
    if unicode.mark_category(c) is none { base = c }
    if c == dot_above and base == 'i' { continue }
    if chillu_consonant(c) is some(consonant) {
      letters.add("{consonant}{virama}")
    } else {
      letters.push_char(c)
    }
  }

  letters
}

// A Malayalam chillu can also be typed as this consonant, a virama and an invisible joiner.
table chillu_consonant(letter: Char) -> Char? {
  '\u{d54}' => '\u{d2e}'
  '\u{d55}' => '\u{d2f}'
  '\u{d56}' => '\u{d34}'
  '\u{d7a}' => '\u{d23}'
  '\u{d7b}' => '\u{d28}'
  '\u{d7c}' => '\u{d30}'
  '\u{d7d}' => '\u{d32}'
  '\u{d7e}' => '\u{d33}'
  '\u{d7f}' => '\u{d15}'
  else      => none
}
