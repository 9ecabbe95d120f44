// Names and codes that staff couldn't tell apart. A batch that's recorded in the wrong one of two
// such tanks would be missed by the trace.
import unicode
import server/store { Index, Indexes, InMemory, Table }

// Unicode calls this a symbol, but it's drawn as a space.
const blank_braille = '\u{2800}'

// Two names look alike if this is the same for both. It ignores case and invisible characters, and
// counts any run of spaces as one, or as none at either end.
pub fn look_of(name: Str) -> Text {
  var visible = ""
  for character in name.chars {
    if character.is_space() or character == blank_braille {
      visible.add(" ")
    } else if not is_invisible(character) {
      visible.push_char(character)
    }
  }

  unicode.name_key(unicode.words(visible).join(" "))
}

fn is_invisible(character: Char) -> Bool {
  unicode.is_default_ignorable(character) or unicode.category(character) is :control | :format
}

// Returns another row whose name stops the one with this id from being saved under `name`. `look`
// is the table's index of `look_of`.
//
// A row may always keep the name that it has. An earlier release may have saved two look-alikes,
// and otherwise neither could be corrected without being renamed.
pub fn namesake<V: Copy + Owned, By: Indexes<Text, V>>(
  rows: Table<Text, V, InMemory, By>,
  look: pure fn(By) -> Index<Text>,
  name_of: fn(V) -> Text,
  id: Str,
  name: Str,
) -> V? {
  if rows.get(id) is some(saved) and name_of(saved) == name { return none }
  rows.get(try rows.all_with_key(look, look_of(name)).keys().first_where(it => it != id))
}

// The name is new to the row with this id, and another row's looks the same.
pub spec fn is_taken<V: Copy + Owned, By: Indexes<Text, V>>(
  rows: Table<Text, V, InMemory, By>,
  name_of: fn(V) -> Text,
  id: Str,
  name: Str,
) -> Bool {
  not (rows.row(id) is some(saved) and name_of(saved) == name) and any other_id: Text {
    other_id != id
      and rows.row(other_id) is some(other)
      and look_of(name_of(other)) == look_of(name)
  }
}
