// What counts as a name, for an approver or an item. There are two meanings.
import unicode

// A name that's typed in has to have something visible.
pub fn is_a_name(text: Str) -> Bool { text.char_list().any(is_visible) }

// One that's read from a save or a backup only has to be more than spaces. The forms once took
// invisible names, and what was saved then still has to open.
pub fn is_a_saved_name(text: Str) -> Bool { not unicode.trim(text).is_empty() }

// Unicode counts these as symbols, but they draw nothing.
const blank_symbols: List<Char> = ['\u{2800}', '\u{fffc}', '\u{1d159}']

fn is_visible(char: Char) -> Bool {
  not char.is_space()
    and not unicode.is_default_ignorable(char)
    and unicode.category(char) is not :control | :format
    and not blank_symbols.has(char)
}
