// Finds two names that look alike but are typed differently, which would split one transect in two.
import unicode

pub data LookAlikeName { line: Int, first_line: Int }

LookAlikeName is Shown {
  fn text(self) -> LogLine {
    "transect: looks like the name on line {@first_line} but is typed differently, on line {@line}"
  }
}

fn is_invisible(c: Char) -> Bool {
  unicode.is_default_ignorable(c) or (unicode.category(c) == :control and not c.is_space())
}

// The capital of i is usually I. In Turkish it's İ, and I is the capital of ı.
pub type Casing = usual | turkish

// Names have the same appearance if they differ only in case, in invisible characters, in the kind
// or amount of white space, or in whether an accent is a character of its own.
pub fn appearance(name: Str, casing: Casing) -> Text {
  visible = Text.from_chars(name.char_list().filter(c => not is_invisible(c)))
  spaced = unicode.words(visible).join(" ")
  unicode.name_key(match casing {
    :usual => spaced
    :turkish => unicode.nfc(spaced).replace("İ", "i").replace("I", "ı")
  })
}

// A name, and the line that it was first seen on.
data Spelling { name: Text, line: Int }

// The names that have been seen so far, no two of which look alike.
pub type Spellings { pub readonly names: Set<Text>, by_appearance: Map<(Casing, Text), Spelling> }
  claim every name in @names {
    every casing: Casing {
      @by_appearance.get((casing, appearance(name, casing)))?.name == name
    }
  }

pub fn Spellings.new() -> Spellings { Spellings { names: Set(), by_appearance: Map() } }

// Fails if the name looks like an earlier one that was typed differently.
pub fn Spellings.add(edit self, name: Str, line: Int) {
  claim if succeeds { @names.has(name) }
  claim every earlier in old @names { @names.has(earlier) }

  if @names.has(name) { return }
  for casing in Casing.all {
    first =
      @by_appearance.get_or_insert((casing, appearance(name, casing)), Spelling { name, line })
    if first.name != name { fail LookAlikeName { line, first_line: first.line } }
  }

  @names.add(name)
}
