// The kinds of text that people type. They're printed on lists and slips, so none can break a line.
import unicode

fn is_one_line(text: Str) -> Bool {
  text.char_list().all(c => not c.is_unsafe_to_print() and (c == ' ' or not c.is_space()))
}

pub type Name = Text
  where 1 <= it.char_count() <= 100 and is_one_line(it) and it == it.trim(),
    "must be one line of 1 to 100 characters, with no space at either end"

expect Name.of("Würfel 2") is not none
expect Name.of(each("", " ", "Ann ", "a\nb", "a\tb", "a\u{2028}b", "a\u{0}b")) is none

// A printed list names its kit by this alone, so two mustn't differ only by what can't be seen.
pub type KitName = Name
  where not it.char_list().any(c => unicode.is_default_ignorable(c)),
    "can't have an invisible character, such as a zero-width space"

// A stock number, or a position's label. It's ASCII, so that two can't just look alike.
pub type Code = Text
  where 1 <= it.size <= 64 and it.bytes.all(byte => byte is '!'..='~'),
    "must be 1 to 64 ASCII characters, with no spaces"

expect Code.of(each("R1", "amp/C12", "MFR-25FBF52-4K7")) is not none
expect Code.of(each("", "R 1", "R1\n", "Ω")) is none

pub type Description = Text
  where it.char_count() <= 200 and is_one_line(it), "must be one line of up to 200 characters"
