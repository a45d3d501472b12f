// The names that clients use. Each is one word, so it can't be mistaken for more of a line.
import bytes { Bytes }

const max_name_size = 64

fn is_name(word: Str) -> Bool {
  1 <= word.size <= max_name_size and word.bytes.all(byte => byte is '!'..='~')
}

type Name = Text where is_name(it)

// The code on a tire set's tag, which stays with the set from one season to the next.
pub data Tag { text: Name }
pub Tag is Ordered
pub Tag is Bytes

pub fn parse_tag(word: Str) -> Tag? { Tag { text: try Name.of(word) } }

// The shop's own id for a customer.
pub data Customer { text: Name }
pub Customer is Bytes

pub fn parse_customer(word: Str) -> Customer? { Customer { text: try Name.of(word) } }

// The name of a counter terminal or a scanner, which comes from its token.
pub data Device { text: Name }
pub Device is Bytes

pub fn parse_device(word: Str) -> Device? { Device { text: try Name.of(word) } }

expect parse_tag("") is none and parse_tag("a\rb") is none and parse_tag("a b") is none
expect parse_tag("x".repeat(64)) is not none and parse_tag("x".repeat(65)) is none
