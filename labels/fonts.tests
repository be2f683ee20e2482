fn small_font() -> Font {
  Font { height: 10, widths: Map.of_pairs([('i', 2), ('é', 6), (' ', 3), ('\u{301}', 0)]) }
}

test "a text is as wide as its characters" {
  expect small_font().measure("ié i") == 13
  expect Font { ..small_font(), default_width: 7 }.measure("ix") == 9
}

test "a width is never guessed" {
  expect small_font().measure("ixy") fails :unknown_character('x')
}

test "there has to be something to see" {
  expect small_font().measure(each("", "  ", "\u{301}")) fails :no_text
}

test "an accent stays with its letter" {
  expect small_font().letters("\u{301}ii\u{301}é") == [
    Letter { text: "\u{301}i", width: 2 },
    Letter { text: "i\u{301}", width: 2 },
    Letter { text: "é", width: 6 },
  ]
}
