// The names that people type for a tag, and which spellings count as the same name.
import unicode

pub type Name = Text where is_name(it), "must be 1 to 100 characters, and not blank"
pub type Names = List<Name> where it.size <= 100

// How a reply cites a shared name that raises a work's label or hides it.
pub type Citation = unresolved(Name) | resolved(Name)

// Saved names have to pass this at every start, so it mustn't come to refuse more, as `key`
// changes.
fn is_name(text: Str) -> Bool {
  text.char_count() <= 100
    and text.chars.any(char => not char.is_space() and not unicode.is_default_ignorable(char))
}

fn is_invisible(char: Char) -> Bool {
  unicode.is_default_ignorable(char)
    or (unicode.category(char) is :control and not char.is_space())
    or char is '\u{fff9}'..='\u{fffb}'  // These mark where ruby text begins and ends.
}

// The keyboard chooses among these. The long vowel ー and the kanji 一 aren't dashes.
table plain_mark(char: Char) -> Char {
  '\u{2010}'..='\u{2015}' or '\u{2212}' => '-'
  '‘' or '’'                            => '\''
  '“' or '”'                            => '"'
  else                                  => char
}

// Two spellings are the same name if they have the same key. It ignores width, case, extra spaces,
// invisible characters and the kind of dash or quote, but keeps hiragana and katakana apart, since
// they can name different characters.
pub fn key(name: Str) -> Text {
  var visible = ""
  for char in name.chars {
    match char {
      // For one key press, some systems type a wave dash and others a full-width tilde.
      '〜' => visible.push('~')

      // People paste the blank braille pattern as padding.
      '\u{2800}' => visible.push(' ')

      // NFKC would put a space before these, though it joins their half-width forms to the kana.
      '゛' => visible.push_char('\u{3099}')
      '゜' => visible.push_char('\u{309a}')
      else => if not is_invisible(char) { visible.push_char(char) }
    }
  }

  // Folding the case can undo the normal form, so that's restored afterward.
  folded = unicode.nfkc(unicode.fold_full(unicode.nfkc(visible)))

  // This comes last, since NFKC turns other forms, such as a small em dash, into these marks.
  var plain = ""
  for char in folded.chars { plain.push_char(plain_mark(char)) }
  unicode.words(plain).join(" ")
}

test "width, case, spacing and invisible characters don't make another name" {
  expect key("ｾｲﾊﾞｰ") == key("セイバー")
  expect key("セイハ\u{3099}ー") == key("セイバー")
  expect key("\u{3000}Ｈａｔｓｕｎｅ\u{3000} MIKU ") == "hatsune miku"
  expect key("葛\u{e0100}城\u{200b}") == "葛城"
  expect key("ぬ〜べ〜") == key("ぬ～べ～")
}

test "nor does a voicing mark's width, or a stray control character" {
  expect key("あ゛あ゛") == key("あﾞあﾞ")
  expect key("ウ゛ァンハ゜イア") == key("ヴァンパイア")
  expect key("流血\u{8}") == key("流血")
}

test "kana, voicing and accents do" {
  expect key("れむ") != key("レム")
  expect key("ハク") != key("バク")
  expect key("rosé") != key("rose")
}

test "a name has 1 to 100 characters, and something to see" {
  expect is_name("猫".repeat(100))
  expect not is_name(each("", " ", "\u{3000}\u{200b}", "猫".repeat(101)))
}
