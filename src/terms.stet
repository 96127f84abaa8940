// Compares roles and events, however they were typed. People's names aren't compared in this way,
// because Hùng and Hưng are two people.
import unicode

// A role or an event, without its case, its spaces, its invisible characters or the accents on its
// Latin and Greek letters. It's only for comparing, and is never printed.
pub type Term { letters: Text }

pub fn Term.of(written: Str) -> Term {
  // These go first, so that one can't come between a letter and its accent.
  var visible = ""
  for char in written.chars {
    if not is_invisible(char) { visible.push_char(char) }
  }

  var letters = "", drops_accents = false
  for char in unicode.nfd(unicode.fold_full(unicode.nfd(visible))).chars {
    if unicode.category(char) is not :nonspacing_mark {
      drops_accents = unicode.script(char) is :latin | :greek
    } else if drops_accents {
      continue
    }

    // Turkish pairs ı with I, and i with İ, whose dot is dropped as an accent.
    letters.push_char(if char == 'ı' { 'i' } else { char })
  }

  Term { letters }
}

pub fn Term.is_blank(self) -> Bool { @letters.is_empty() }

fn is_invisible(char: Char) -> Bool {
  char.is_space() or unicode.is_default_ignorable(char) or unicode.category(char) is :control
}
