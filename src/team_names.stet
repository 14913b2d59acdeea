// Keeps two teams in a challenge from being given names that read the same.
import calls
import unicode
import ./state { State }

// `id` is that of the team which is to have the name.
pub fn check_is_free(db: State, number: Int, id: Str, name: Str) {
  // An earlier release may have saved two teams that clash, and each can keep its name.
  if db.teams.get((number, id))?.name == name { return }

  wanted = name_key(name)
  saved = db.teams.all().under(number).to_list()
  if saved.any(((key, team)) => key.1 != id and name_key(team.name) == wanted) {
    fail calls.invalid("Another team has that name.", field: "name")
  }
}

// Two names have the same key if they only differ in case, the size of their spaces, invisible
// characters, or the dot on an i.
fn name_key(name: Str) -> Text {
  var visible = ""
  for c in name.chars {
    if not is_invisible(c) { visible.push_char(c) }
  }

  words = unicode.words(visible.replace(blank_braille, " "))
  with_one_i(unicode.name_key(words.join(" ")))
}

// It's drawn as a space, though Unicode doesn't count it as one.
const blank_braille = "\u{2800}"

// Unicode's list leaves out the controls, and the three marks that go around an annotation.
fn is_invisible(c: Char) -> Bool {
  unicode.is_default_ignorable(c)
    or (unicode.category(c) is :control and not c.is_space())
    or c is '\u{fff9}'..='\u{fffb}'
}

// In lower case, I and İ have become i, the second with a separate dot above it.
fn with_one_i(lower_case: Str) -> Text {
  var plain = "", is_on_i = false
  for c in unicode.nfd(lower_case.replace("ı", "i")).chars {
    if unicode.mark_category(c) is none { is_on_i = c == 'i' }
    if not (is_on_i and c == '\u{307}') { plain.push_char(c) }
  }

  plain
}
