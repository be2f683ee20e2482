// Measures text with the character sizes that the user supplies.

// The limit keeps the width of any text that fits in memory from overflowing.
pub type Length = Int where 0 <= it <= 1_000_000
pub type Height = Length where it >= 1

// One typeface at one size. A character that `widths` doesn't list has `default_width`, and if
// there's none, a label with that character is left off.
pub data Font { height: Height, widths: Map<Char, Length> = Map(), default_width: Length? = none }

// Why a text can't be set in a font.
pub type Unprintable = no_text | unknown_character(Char)

// A character, with the accents and other characters of no width that go with it.
pub data Letter { text: Text, width: Int }

fn Font.char_width(self, char: Char) -> Length {
  @widths.get(char) else @default_width else fail Unprintable.unknown_character(char)
}

// Returns the width of a line of text, which is at least 1.
internal fn Font.measure(self, text: Str) -> Int {
  claim if succeeds { result >= 1 }

  if text.is_blank() { fail Unprintable.no_text }
  var width = 0
  for char in text.chars { width += @char_width(char) }
  if width == 0 { fail Unprintable.no_text }
  width
}

// Splits text into the smallest parts that may be turned separately.
internal fn Font.letters(self, text: Str) -> List<Letter> {
  var letters = List<Letter>()
  for char in text.chars {
    width = @char_width(char)
    if edit letters.last() is some(last) and (width == 0 or last.width == 0) {
      last.text.push_char(char)
      last.width += width
    } else {
      letters.push(Letter { text: "{char}", width })
    }
  }

  letters
}
