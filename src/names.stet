// Tells whether people could tell two names apart. Letters that only resemble each other, such as a
// Latin and a Cyrillic a, still make two different names.
import unicode
import server/account as logins

// Two names have the same key if they differ only in case, in the width of their spaces, in
// characters that aren't drawn, or in how a letter was typed or styled.
pub fn key(name: Str) -> Text {
  var drawn = ""
  for letter in name.chars {
    if not unicode.is_default_ignorable(letter) { drawn.push_char(letter) }
  }

  unicode.name_key(unicode.words(unicode.nfkc(drawn)).join(" "))
}

pub const hidden_refusal: Literal =
  "That name has a hidden character or an unusual space. Type it again with plain letters."

// A key isn't enough for a name that anyone may choose, since a hidden character can also reverse
// the letters after it, or stand for a whole name.
pub fn is_visible(name: Str) -> Bool { logins.is_visible_name(unicode.trim(name)) }
