// A passage's text. Each line is a paragraph, or a bullet if it begins with "- ".
import unicode

pub type Block = paragraph(Text) | bullets(List<Text>)

// Drops the soft hyphen, the zero-width space, the word joiner and the byte order mark. Other
// characters that can't be seen are kept, since some languages need them.
pub fn without_invisibles(text: Str) -> Text {
  text.replace("\u{ad}", "").replace("\u{200b}", "").replace("\u{2060}", "").replace("\u{feff}", "")
}

// Drops those too, and leaves one plain space between words, and none around them.
pub fn single_spaced(text: Str) -> Text { unicode.words(without_invisibles(text)).join(" ") }

// Names or titles count as one if they have the same key. One that an earlier release saved may not
// be single-spaced.
pub fn name_key(name: Str) -> Text { unicode.name_key(single_spaced(name)) }

pub fn is_same_name(first: Str, second: Str) -> Bool { name_key(first) == name_key(second) }

expect is_same_name("New\u{a0}Yo\u{ad}rk", "new york")
expect not is_same_name("Ber\u{200c}lin", "Berlin")

// For a title in one of the app's own sentences, where there's no markup to set it apart. If it has
// letters that run from right to left, it's put between Unicode's marks for text with a direction
// of its own.
pub fn isolated(title: Str) -> Text {
  if has_right_to_left(title) { "\u{2068}{title}\u{2069}" } else { title }
}

pub fn has_right_to_left(text: Str) -> Bool {
  for character in text.chars {
    if is_right_to_left(character) { return true }
  }

  false
}

// These are the blocks that Unicode keeps for such scripts.
fn is_right_to_left(character: Char) -> Bool {
  character is '\u{590}'..='\u{8ff}' | '\u{fb1d}'..='\u{fdff}' | '\u{fe70}'..='\u{fefc}'
    | '\u{10800}'..='\u{10fff}' | '\u{1e800}'..='\u{1efff}'
}

expect isolated("Congés") == "Congés"
expect isolated("HR נסיעות") == "\u{2068}HR נסיעות\u{2069}"

pub fn blocks(text: Str) -> List<Block> {
  var found = List<Block>()
  for typed in text.lines() {
    line = single_spaced(typed)
    if line.is_empty() { continue }
    if line.strip_prefix("- ") is not some(item) {
      found.push(:paragraph(line))
    } else if edit found.last() is some(:bullets(items)) {
      items.push(item)
    } else {
      found.push(:bullets([item]))
    }
  }

  found
}

// Texts are saved in this form, so that two which look the same are equal. Otherwise a stray space
// would flag a passage as changed for everyone who gets it.
pub fn tidy(text: Str) -> Text {
  // An invisible character could keep a letter and its accent apart, so those go first.
  written = blocks(unicode.nfc(without_invisibles(text))).map(block => match block {
    :paragraph(words) => words
    :bullets(items) => items.map(item => "- {item}").join("\n")
  })

  written.join("\n\n")
}

expect tidy("  One  two \r\nThree\n\n\n-  a\n\n- b\n") == "One two\n\nThree\n\n- a\n- b"
expect blocks("-5 degrees\n- a") == [:paragraph("-5 degrees"), :bullets(["a"])]

test "tidying a text again changes nothing" (text: Text) { expect tidy(tidy(text)) == tidy(text) }
