// The names of people, teams and challenges, which can hold any characters.

// Gives a name as it's shown, so that it can't change how the words around it read. Use this
// wherever a name is drawn or put in a sentence. What's saved, edited and downloaded stays as
// typed.
pub fn isolated(name: Str) -> Text {
  var shown = "", may_be_right_to_left = false
  for c in name.chars {
    match c {
      // These set the direction of what follows, or would end the isolation early.
      '\u{202a}'..='\u{202e}' | '\u{2066}'..='\u{2069}' => {}
      // The end of a paragraph would end it too.
      '\n' | '\r' | '\u{1c}'..='\u{1e}' | '\u{85}' | '\u{2028}' | '\u{2029}' => shown.push(' ')
      else => {
        shown.push_char(c)
        if c >= first_right_to_left { may_be_right_to_left = true }
      }
    }
  }

  // Between these two invisible marks, a name takes its direction from its first letter.
  if may_be_right_to_left { "\u{2068}{shown}\u{2069}" } else { shown }
}

// Hebrew begins here.
const first_right_to_left: Char = '\u{590}'
