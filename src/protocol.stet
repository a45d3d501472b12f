// Reads a request from a line, and writes the reply. README.md lists the commands.
must only panic explicitly

import ./access { Role }
import ./hotel { Action, Answer, Event, Instruction }
import ./names { Customer, Tag }
import ./queries { Query, Report, Summary }
import ./refusal { Refusal }
import ./slots { Slot }
import ./warehouse { Scan, Stay }

// ## Requests

pub type Request = action(Action) | query(Query)

// Returns the role and the token in a connection's first line.
pub fn parse_hello(line: [u8]) -> (Role, Text) fails Refusal {
  text = line.utf8() else fail Refusal.denied
  ["HELLO", role, token] = text.words().list() else fail Refusal.denied
  (Role.from_name(role) else fail Refusal.denied, token)
}

pub fn parse(line: [u8]) -> Request fails Refusal {
  text = line.utf8() else fail Refusal.unknown
  match text.words().list() {
    ["CHECKIN", customer, tag] => :action(:check_in(read_customer(customer), read_tag(tag)))
    ["PUTBACK", customer, tag] => :action(:put_back(read_customer(customer), read_tag(tag)))
    ["CHECKOUT", customer, tag] => :action(:check_out(read_customer(customer), read_tag(tag)))
    ["CANCEL", customer, tag] => :action(:cancel(read_customer(customer), read_tag(tag)))
    ["SWAP", customer, outgoing, incoming] =>
      :action(:swap(read_customer(customer), read_tag(outgoing), read_tag(incoming)))
    ["RELEASE", customer, tag] => :action(:release(read_customer(customer), read_tag(tag)))
    ["NEXT"] => :action(:next_job)
    ["DONE", job, tag, label] => :action(:finish(read_scan(job, tag, label)))
    ["LEAVE", job, tag, label] => :action(:leave(read_scan(job, tag, label)))
    ["TAKE", tag] => :action(:take_over(read_tag(tag)))
    ["LOST", job, tag, label] => :action(:report_lost(read_scan(job, tag, label)))
    ["FOUND", tag, label] => :action(:report_found(read_tag(tag), read_slot(label)))
    ["CLOSE", label] => :action(:set_closed(read_slot(label), true))
    ["OPEN", label] => :action(:set_closed(read_slot(label), false))
    ["SHOW", tag] => :query(:show(read_tag(tag)))
    ["SLOT", label] => :query(:slot(read_slot(label)))
    ["SETS", customer] => :query(:sets(read_customer(customer), none))
    ["SETS", customer, after] => :query(:sets(read_customer(customer), read_tag(after)))
    ["HISTORY", tag] => :query(:history(read_tag(tag), 0))
    ["HISTORY", tag, skip] => :query(:history(read_tag(tag), read_number(skip)))
    ["CLOSED"] => :query(:closed(none))
    ["CLOSED", after] => :query(:closed(read_slot(after)))
    ["SWAPS"] => :query(:swaps(none))
    ["SWAPS", after] => :query(:swaps(read_tag(after)))
    ["LAYOUT"] => :query(:layout)
    [word, ..] if is_command(word) => fail Refusal.bad
    else => fail Refusal.unknown
  }
}

fn is_command(word: Str) -> Bool {
  word is "CHECKIN" | "CHECKOUT" | "CANCEL" | "NEXT" | "DONE" | "LEAVE" | "TAKE" | "SHOW" | "SLOT"
    | "SETS" | "HISTORY" | "LAYOUT" | "CLOSE" | "OPEN" | "CLOSED" | "LOST" | "FOUND" | "SWAP"
    | "RELEASE" | "SWAPS" | "PUTBACK"
}

fn read_customer(word: Str) -> Customer { names.parse_customer(word) else fail Refusal.bad }
fn read_tag(word: Str) -> Tag { names.parse_tag(word) else fail Refusal.bad }
fn read_slot(word: Str) -> Slot { slots.parse_label(word) else fail Refusal.bad }

fn read_number(word: Str) -> Size {
  number = word.parse_digits(10) else fail Refusal.bad
  Size.of(number) else fail Refusal.bad
}

fn read_scan(job: Str, tag: Str, label: Str) -> Scan {
  Scan { job_number: read_number(job), tag: read_tag(tag), slot: read_slot(label) }
}

// ## Replies

pub fn format_answer(answer: Answer) -> Text {
  match answer {
    :put_in(slot) => "OK {slot.label()}"
    :checked_out(stay) => "OK {format_stay(stay)}"
    :go(instruction) => "OK {format_instruction(instruction)}"
    :done => "OK"
  }
}

fn format_instruction(instruction: Instruction) -> Text {
  Instruction { job, tag, owner, slot } = instruction
  set = "{job.number} {tag.text} {owner.text} {slot.label()}"
  match job.task {
    :fetch => "fetch {set}"
    :move(to) => "move {set} {to.label()}"
  }
}

pub fn format_report(report: Report) -> Text {
  match report {
    :set(summary) => "OK {format_summary(summary)}"
    :sets(summaries) => format_listing(summaries.map(format_summary))
    :events(events) => format_listing(events.map(format_event))
    :slots(listed) => format_listing(listed.map(slot => slot.label()))
    :empty_slot => "OK empty"
    :closed_slot => "OK closed"
    :layout(layout) => "OK {layout.racks} {layout.levels} {layout.positions}"
    :refused(reason) => format_refusal(reason)
  }
}

pub fn format_refusal(reason: Refusal) -> Text { "ERR {reason.name}" }

fn format_listing(lines: [Text]) -> Text {
  var listing = "OK {lines.size}"
  for line in lines { listing.add("\n{line}") }
  listing
}

fn format_summary(summary: Summary) -> Text {
  place = match (summary.stay, summary.swap) {
    (some(stay), _) => format_stay(stay)
    (none, some(:expected(outgoing))) => "expected {outgoing.text}"
    (none, some(:reserved(slot))) => "reserved {slot.label()}"
    (none, none) => "away"
  }

  "{summary.tag.text} {summary.owner.text} {place}"
}

fn format_stay(stay: Stay) -> Text {
  status = if stay.turn is none { "stored" } else { "wanted" }
  place = "{status} {stay.slot.label()}"
  if stay.lost_target is some(to) { return "{place} lost {to.label()}" }
  if stay.is_lost { return "{place} lost" }
  job = stay.job else return place
  match job.task {
    :fetch => "{place} fetching {job.scanner.text}"
    :move(to) => "{place} moving {job.scanner.text} {to.label()}"
  }
}

fn format_event(event: Event) -> Text {
  "{event.at} {event.kind.name} {event.slot.label()} {event.by.text}"
}
