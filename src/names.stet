// The kinds of text that people type. They're printed on lists and slips, so none can break a line.

fn is_one_line(text: Str) -> Bool {
  text.char_list().all(c => not c.is_unsafe_to_print() and (c == ' ' or not c.is_space()))
}

pub type Name = Text
  where 1 <= it.char_count() <= 100 and is_one_line(it) and it == it.trim(),
    "must be one line of 1 to 100 characters, with no space at either end"

expect Name.of("Würfel 2") is not none
expect Name.of(each("", " ", "Ann ", "a\nb", "a\tb", "a\u{2028}b", "a\u{0}b")) is none
