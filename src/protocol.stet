// Reads a request from a line, and writes the reply. README.md lists the commands.
import ./hotel { Answer, Command }
import ./names { Customer, Tag }
import ./refusal { Refusal }

pub fn parse(line: [u8]) -> Command fails Refusal {
  text = line.utf8() else fail Refusal.unknown
  match text.words().list() {
    ["CHECKIN", customer, tag] => :check_in(read_customer(customer), read_tag(tag))
    ["CHECKIN", ..] => fail Refusal.bad
    else => fail Refusal.unknown
  }
}

fn read_customer(word: Str) -> Customer { names.parse_customer(word) else fail Refusal.bad }
fn read_tag(word: Str) -> Tag { names.parse_tag(word) else fail Refusal.bad }

pub fn format_answer(answer: Answer) -> Text {
  match answer {
    :put_in(slot) => "OK {slot.label()}"
  }
}
