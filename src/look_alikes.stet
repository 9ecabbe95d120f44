// Names and codes that staff couldn't tell apart. A batch that's recorded in the wrong one of two
// such tanks would be missed by the trace.
import unicode

// Unicode calls this a symbol, but it's drawn as a space.
const blank_braille = '\u{2800}'

// Two names look alike if this is the same for both. It ignores case and invisible characters, and
// counts any run of spaces as one, or as none at either end.
pub fn look_of(name: Str) -> Text {
  var visible = ""
  for character in name.chars {
    if character.is_space() or character == blank_braille {
      visible.add(" ")
    } else if not is_invisible(character) {
      visible.push_char(character)
    }
  }

  unicode.name_key(unicode.words(visible).join(" "))
}

fn is_invisible(character: Char) -> Bool {
  unicode.is_default_ignorable(character) or unicode.category(character) is :control | :format
}
