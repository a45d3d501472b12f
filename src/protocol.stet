// Reads a request from a line, and writes the reply. README.md lists the commands.
must only panic explicitly

import ./access { Role }
import ./hotel { Action, Answer, Event, Instruction }
import ./names { Customer, Tag }
import ./queries { Query, Report, Summary }
import ./refusal { Refusal }
import ./slots { Slot }
import ./warehouse { Scan, Stay }

// ## Requests

pub type Request = action(Action) | query(Query)

// Returns the role and the token in a connection's first line.
pub fn parse_hello(line: [u8]) -> (Role, Text) fails Refusal {
  text = line.utf8() else fail Refusal.denied
  ["HELLO", role, token] = text.words().list() else fail Refusal.denied
  (Role.from_name(role) else fail Refusal.denied, token)
}

pub fn parse(line: [u8]) -> Request fails Refusal {
  text = line.utf8() else fail Refusal.unknown
  var words = Words { all: text.words().list() }
  if not words.has_more() { fail Refusal.unknown }
  request: Request = match words.next() {
    "CHECKIN" => :action(:check_in(words.customer(), words.tag()))
    "PUTBACK" => :action(:put_back(words.customer(), words.tag()))
    "CHECKOUT" => :action(:check_out(words.customer(), words.tag()))
    "CANCEL" => :action(:cancel(words.customer(), words.tag()))
    "SWAP" => :action(:swap(words.customer(), outgoing: words.tag(), incoming: words.tag()))
    "RELEASE" => :action(:release(words.customer(), words.tag()))
    "NEXT" => :action(:next_job)
    "DONE" => :action(:finish(words.scan()))
    "LEAVE" => :action(:leave(words.scan()))
    "TAKE" => :action(:take_over(words.tag()))
    "LOST" => :action(:report_lost(words.scan()))
    "FOUND" => :action(:report_found(words.tag(), words.slot()))
    "CLOSE" => :action(:set_closed(words.slot(), true))
    "OPEN" => :action(:set_closed(words.slot(), false))
    "SHOW" => :query(:show(words.tag()))
    "SLOT" => :query(:slot(words.slot()))
    "SETS" => :query(:sets(words.customer(), if words.has_more() { words.tag() } else { none }))
    "HISTORY" => :query(:history(words.tag(), if words.has_more() { words.number() } else { 0 }))
    "CLOSED" => :query(:closed(if words.has_more() { words.slot() } else { none }))
    "SWAPS" => :query(:swaps(if words.has_more() { words.tag() } else { none }))
    "LAYOUT" => :query(:layout)
    else => fail Refusal.unknown
  }

  if words.has_more() { fail Refusal.bad }
  request
}

// A line's words, which are read in order. One that's missing or malformed is refused as `bad`.
type Words { all: List<Str>, used: Size = 0 }

fn Words.has_more(self) -> Bool { @used < @all.size }

fn Words.next(edit self) -> Str {
  word = @all.get(@used) else fail Refusal.bad
  @used += 1
  word
}

fn Words.customer(edit self) -> Customer { names.parse_customer(@next()) else fail Refusal.bad }
fn Words.tag(edit self) -> Tag { names.parse_tag(@next()) else fail Refusal.bad }
fn Words.slot(edit self) -> Slot { slots.parse_label(@next()) else fail Refusal.bad }

fn Words.number(edit self) -> Size {
  number = @next().parse_digits(10) else fail Refusal.bad
  Size.of(number) else fail Refusal.bad
}

fn Words.scan(edit self) -> Scan { Scan { job_number: @number(), tag: @tag(), slot: @slot() } }

// ## Replies

pub fn format_answer(answer: Answer) -> Text {
  match answer {
    :put_in(slot) => "OK {slot.label()}"
    :checked_out(stay) => "OK {format_stay(stay)}"
    :go(instruction) => "OK {format_instruction(instruction)}"
    :done => "OK"
  }
}

fn format_instruction(instruction: Instruction) -> Text {
  Instruction { job, tag, owner, slot } = instruction
  set = "{job.number} {tag.text} {owner.text} {slot.label()}"
  match job.task {
    :fetch => "fetch {set}"
    :move(to) => "move {set} {to.label()}"
  }
}

pub fn format_report(report: Report) -> Text {
  match report {
    :set(summary) => "OK {format_summary(summary)}"
    :sets(summaries) => format_listing(summaries.map(format_summary))
    :events(events) => format_listing(events.map(format_event))
    :slots(listed) => format_listing(listed.map(slot => slot.label()))
    :empty_slot => "OK empty"
    :closed_slot => "OK closed"
    :layout(layout) => "OK {layout.racks} {layout.levels} {layout.positions}"
    :refused(reason) => format_refusal(reason)
  }
}

pub fn format_refusal(reason: Refusal) -> Text { "ERR {reason.name}" }

fn format_listing(lines: [Text]) -> Text {
  var listing = "OK {lines.size}"
  for line in lines { listing.add("\n{line}") }
  listing
}

fn format_summary(summary: Summary) -> Text {
  place = match (summary.stay, summary.swap) {
    (some(stay), _) => format_stay(stay)
    (none, some(:expected(outgoing))) => "expected {outgoing.text}"
    (none, some(:reserved(slot))) => "reserved {slot.label()}"
    (none, none) => "away"
  }

  "{summary.tag.text} {summary.owner.text} {place}"
}

fn format_stay(stay: Stay) -> Text {
  status = if stay.turn is none { "stored" } else { "wanted" }
  place = "{status} {stay.slot.label()}"
  if stay.lost_target is some(to) { return "{place} lost {to.label()}" }
  if stay.is_lost { return "{place} lost" }
  job = stay.job else return place
  match job.task {
    :fetch => "{place} fetching {job.scanner.text}"
    :move(to) => "{place} moving {job.scanner.text} {to.label()}"
  }
}

fn format_event(event: Event) -> Text {
  "{event.at} {event.kind.name} {event.slot.label()} {event.by.text}"
}
