// Passes, meaning checks, limits and other small helpers for the tests to share.
import fixcheck { Cuts, Interaction, Limits, Pass }

// A pass that replaces every `from` in a text.
pub fn rule(name: Str, from: Str, to: Str) -> Pass<Text> {
  Pass { name, apply: replaced(_, from, to) }
}

fn replaced(text: Text, from: Str, to: Str) -> Text { text.replace(from, to) }

// Two passes that undo one another.
pub fn fight() -> List<Pass<Text>> { [rule("ab", "a", "b"), rule("ba", "b", "a")] }

pub fn any_meaning<T>(_sample: T, _value: T) -> Bool { true }

pub fn has_no_bang(_sample: Text, value: Text) -> Bool { not value.has('!') }

// A text's meaning is its digits.
pub fn same_digits(sample: Text, value: Text) -> Bool {
  sample.bytes.filter(byte => byte.is_digit()) == value.bytes.filter(byte => byte.is_digit())
}

pub fn any_size<T>(_value: T) -> Bool { true }

// The default limits, with a size test that accepts everything.
pub const defaults = Limits<Text> { is_small_enough: any_size }

pub fn is_short(text: Text) -> Bool { text.size <= 100 }

fn fits(text: Text) -> Bool { text.size <= 1000 }

pub const up_to_1000_bytes = Limits<Text> { is_small_enough: fits }

// A cutter that offers an ASCII text without each of its characters in turn.
pub fn drop_character(text: Text) -> Cuts<Text> {
  Cuts.of(List.filled_by(text.size, at => text[..at] + text[at + 1..]))
}

// Passes that each capitalize one letter, and have nothing to do with one another.
pub fn capitalizers(letters: Str) -> List<Pass<Text>> {
  letters.char_list().map(letter => rule("{letter}", "{letter}", "{letter}".upper_ascii()))
}

// Each order that the items can be listed in.
pub fn every_order<T: Copy + Owned>(items: [T]) -> List<List<T>> {
  last = items.last() else return [[]]
  every_order(items[..items.size - 1]).flat_map(order => {
    List.filled_by(items.size, at => order[..at].list() + [last] + order[at..])
  })
}

// The two passes of each interaction, as in "ab bc".
pub fn pairs(found: [Interaction<Text>]) -> List<Text> {
  found.map(each => "{each.first} {each.second}")
}
