import unicode

test isolated {
  "Zoë O'Neil"                    => "Zoë O'Neil"
  "Kim\u{202e}"                   => "Kim"
  "שרה"                           => "\u{2068}שרה\u{2069}"
  "\u{2069}سارة\u{2029}\u{2067}!" => "\u{2068}سارة !\u{2069}"
}

// Persian needs its zero-width non-joiner, or the letters on each side would run together.
expect isolated("علی\u{200c}رضا") == "\u{2068}علی\u{200c}رضا\u{2069}"

test "every right-to-left letter and digit is kept, and isolated" {
  for script in ["Hebrew", "Arabic", "Syriac", "Thaana", "Nko", "Adlam"] {
    for range in (unicode.property_ranges(script) else panic("it's a script")).chunks(2) {
      for code in range[0]..=range[1] {
        letter = Char.of(code) else panic("it's a character")
        expect isolated("{letter}") == "\u{2068}{letter}\u{2069}"
      }
    }
  }
}
