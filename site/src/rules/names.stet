// What counts as a name, for an approver or an item.
import unicode

pub fn is_a_name(text: Str) -> Bool { text.char_list().any(is_visible) }

// Unicode counts these as symbols, but they draw nothing.
const blank_symbols: List<Char> = ['\u{2800}', '\u{fffc}', '\u{1d159}']

fn is_visible(char: Char) -> Bool {
  not char.is_space()
    and not unicode.is_default_ignorable(char)
    and unicode.category(char) is not :control | :format
    and not blank_symbols.has(char)
}
