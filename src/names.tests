// The two widths of each kana and mark, in the order of JIS X 0201.
const narrow = "｡｢｣､･ｦｧｨｩｪｫｬｭｮｯｰｱｲｳｴｵｶｷｸｹｺｻｼｽｾｿﾀﾁﾂﾃﾄﾅﾆﾇﾈﾉﾊﾋﾌﾍﾎﾏﾐﾑﾒﾓﾔﾕﾖﾗﾘﾙﾚﾛﾜﾝﾞﾟ"
const wide = "。「」、・ヲァィゥェォャュョッーアイウエオカキクケコサシスセソタチツテトナニヌネノハヒフヘホマミムメモヤユヨラリルレロワン゛゜"

fn char_at(code: Int) -> Char { Char.of(u32(code)) else panic("it's not a surrogate") }

test "any two characters that come in both widths spell the same name in either" {
  ascii = List.filled_by(94, at => (char_at(0x21 + at), char_at(0xff01 + at)))
  widths = ascii + List.filled_by(63, at => (narrow.char_list()[at], wide.char_list()[at]))
  for (a, wide_a) in widths {
    for (b, wide_b) in widths {
      expect ["{wide_a}{wide_b}", "{wide_a}{b}", "{a}{wide_b}"].all(
        other => key(other) == key("{a}{b}")
      )
    }
  }
}

fn every_char() -> List<Char> {
  List.filled_by(0x110000, code => Char.of(u32(code))).filter_map(char => char)
}

test "no character that draws nothing changes a name, wherever it falls" {
  for char in every_char() {
    if char.is_space() {
      expect key("{char}a{char}{char}b{char}") == "a b"
    } else if unicode.category(char) is :control or unicode.is_default_ignorable(char) {
      expect key("{char}ハ{char}ﾞ {char} a{char}") == "バ a"
    }
  }
}
