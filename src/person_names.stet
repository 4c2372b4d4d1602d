// People's names, and when two of them read the same.
import unicode

// A form shows the message that follows each `where`.
pub type UserName = Text
  where not it.is_blank() and it.char_count() <= 100, "Enter a name of up to 100 characters."

// What's left of a person's name without its capitals, what doesn't show, or extra blank space.
pub fn name_as_read(name: Str) -> Text {
  var shown = ""
  for c in name.chars {
    if is_blank_space(c) { shown.push(' ') } else if not is_unseen(c) { shown.push_char(c) }
  }

  unicode.name_key(unicode.words(shown).join(" "))
}

// Unicode doesn't call an empty Braille cell a space, but it's drawn as one.
fn is_blank_space(c: Char) -> Bool { c.is_space() or c == '\u{2800}' }

// U+FFFC stands for a picture or the like that was lost from pasted text.
fn is_unseen(c: Char) -> Bool {
  unicode.is_default_ignorable(c) or unicode.category(c) is :control | :format or c == '\u{fffc}'
}
