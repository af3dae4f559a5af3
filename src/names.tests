// The two widths of each kana and mark, in the order of JIS X 0201.
const narrow = "｡｢｣､･ｦｧｨｩｪｫｬｭｮｯｰｱｲｳｴｵｶｷｸｹｺｻｼｽｾｿﾀﾁﾂﾃﾄﾅﾆﾇﾈﾉﾊﾋﾌﾍﾎﾏﾐﾑﾒﾓﾔﾕﾖﾗﾘﾙﾚﾛﾜﾝﾞﾟ"
const wide = "。「」、・ヲァィゥェォャュョッーアイウエオカキクケコサシスセソタチツテトナニヌネノハヒフヘホマミムメモヤユヨラリルレロワン゛゜"

fn char_at(code: Int) -> Char { Char.of(u32(code)) else panic("it's not a surrogate") }

test "any two characters that come in both widths spell the same name in either" {
  ascii = List.filled_by(94, at => (char_at(0x21 + at), char_at(0xff01 + at)))
  widths = ascii + List.filled_by(63, at => (narrow.char_list()[at], wide.char_list()[at]))
  for (a, wide_a) in widths {
    for (b, wide_b) in widths {
      expect ["{wide_a}{wide_b}", "{wide_a}{b}", "{a}{wide_b}"].all(
        other => key(other) == key("{a}{b}")
      )
    }
  }
}

fn every_char() -> List<Char> {
  List.filled_by(0x110000, code => Char.of(u32(code))).filter_map(char => char)
}

// The only format characters that show: signs that span a number or an abbreviation, and those
// that lay out hieroglyphs.
fn is_visible_format(char: Char) -> Bool {
  Int(char) is 0x600..=0x605 | 0x6dd | 0x70f | 0x890 | 0x891 | 0x8e2 | 0x110bd | 0x110cd
    or Int(char) is 0x13430..=0x1343f
}

test "no character that draws nothing changes a name, wherever it falls, and every other does" {
  set_time_limit(120s)
  for char in every_char() {
    category = unicode.category(char)
    if char.is_space() or char == '\u{2800}' {
      expect key("{char}a{char}{char}b{char}") == "a b"
    } else if category is :control
        or (category is :format and not is_visible_format(char))
        or unicode.is_default_ignorable(char) {
      expect key("{char}ハ{char}ﾞ {char} a{char}") == "バ a"
    } else if category is not :unassigned | :private_use {
      expect key("a{char}") != "a"
    }
  }
}

// Each ASCII mark, with those that a keyboard may type for it.
const look_alikes = ["-\u{2010}\u{2011}\u{2012}\u{2013}\u{2014}\u{2015}\u{2212}", "'‘’", "\"“”"]

// Unicode also has small, raised and vertical forms of these, which NFKC matches with them.
test "a character spells a dash or a quote just when it's some form of one that's listed" {
  set_time_limit(120s)
  keys = look_alikes.map(marks => key("a{marks[..1]}1"))
  for char in every_char() {
    (usual_form, spelled) = (unicode.nfkc("{char}"), key("a{char}1"))
    for at, marks in look_alikes {
      expect (spelled == keys[at]) == marks.chars.any(mark => "{mark}" == usual_form)
    }
  }
}
