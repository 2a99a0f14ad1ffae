// Tells whether people could tell two names apart. Letters that only resemble each other, such as a
// Latin and a Cyrillic a, still make two different names.
import unicode
import server/account as logins

// Two names have the same key if they differ only in case, in the width of their spaces, in
// characters that aren't drawn, or in how a letter was typed or styled.
pub fn key(name: Str) -> Text {
  var drawn = ""
  for letter in name.chars {
    if not unicode.is_default_ignorable(letter) { drawn.push_char(letter) }
  }

  unicode.name_key(unicode.words(unicode.nfkc(drawn)).join(" "))
}

// Says why a person, a species or a team can't have this name, if it can't. `others` are the names
// of the rest of its kind. An earlier release may have saved a name with hidden characters, so the
// one that's passed as `may_keep` is let off that test. It still has to differ from the others.
pub fn refusal(name: Str, others: [Text], if_taken: Literal, may_keep: Text? = none) -> Literal? {
  if may_keep != name and not is_visible(name) { return hidden_refusal }
  name_key = key(name)
  if others.any(other => key(other) == name_key) { if_taken } else { none }
}

pub const hidden_refusal: Literal =
  "That name has a hidden character or an unusual space. Type it again with plain letters."

// A key isn't enough for a name that anyone may choose, since a hidden character can also reverse
// the letters after it, or stand for a whole name.
pub fn is_visible(name: Str) -> Bool {
  for letter in name.chars {
    if not has_a_shape(letter) { return false }
  }

  logins.is_visible_name(unicode.trim_where(name, letter => letter == ' '))
}

// The library takes these for visible: the stand-in for a picture in pasted text, the blanks of
// music, hieroglyphs and Khitan, and the codes that Unicode leaves up to the font.
fn has_a_shape(letter: Char) -> Bool {
  letter is not '\u{fffc}' | '\u{1d159}' | '\u{13441}' | '\u{13442}' | '\u{16fe4}'
    and unicode.category(letter) is not :unassigned | :private_use
}
