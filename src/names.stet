// The names of players and of disguises. Other players see them, so they can't hold anything that a
// terminal would act on, or that could pass for another message.
import ./refusal

const max_name_size = 16

pub type Name = Text where 1 <= it.size <= max_name_size and it.bytes.all(is_name_byte)

fn is_name_byte(byte: u8) -> Bool { byte is 'a'..='z' | '0'..='9' | '-' }

pub fn parse(word: Str) -> Name {
  Name.of(word)
    else fail refusal.because("A name is 1 to {max_name_size} letters, digits or dashes.")
}

expect parse("ann-2") == "ann-2"
expect parse(each("", "two words", "é", "seventeen-letters")) fails refusal.Refusal { .. }
