// A slow, plain tire hotel, written from the protocol's description. It calls none of the real
// code. It has three racks of two slots, numbered 0 to 5, and compaction doesn't wait for a set to
// settle.

const slot_count = 6

fn label(slot: Int) -> Text { "R0{slot / 2 + 1}-L1-P0{slot % 2 + 1}" }

// A trip with no `to` is a fetch.
data Trip { number: Int, scanner: Text, tag: Text, to: Int? }

pub type Model {
  shelves: List<Text?> = List.filled(slot_count, none),
  owners: Map<Text, Text> = Map(),
  line: List<Text> = [],
  trips: List<Trip> = [],
  trip_count: Int = 0,
}

// Requests, each with its sender, that leave three sets in the upper slots for compaction to move.
pub fn spring() -> List<(Text, Text)> {
  var requests = List<(Text, Text)>()
  for i in 0..slot_count { requests.push(("desk", "CHECKIN ann T{i}")) }
  for i in 0..3 {
    requests.push(("desk", "CHECKOUT ann T{i}"))
    requests.push(("red", "NEXT"))
    requests.push(("red", "DONE {i + 1} T{i} {label(i)}"))
  }

  requests
}

pub fn new() -> Model { Model {} }

// Returns the request by which a worker ends a job, given the reply that described it.
pub fn scan_for(job: Str, is_done: Bool) -> Text? {
  words = job.words().list()
  ["OK", "fetch" | "move", number, tag, _, from, ..] = words else return none
  if is_done { "DONE {number} {tag} {try words.last()}" } else { "LEAVE {number} {tag} {from}" }
}

pub fn Model.respond(edit self, device: Str, request: Str) -> Text {
  match request.words().list() {
    ["CHECKIN", customer, tag] => @check_in(customer, tag)
    [verb, customer, tag] if verb is "CHECKOUT" | "CANCEL" => {
      owner = @owners.get(tag) else return "ERR missing"
      if owner != customer { return "ERR not_yours" }
      if @slot_of(tag) is none { return "ERR away" }
      if verb == "CHECKOUT" { @check_out(tag) } else { @cancel(tag) }
    }
    ["NEXT"] => @next(device)
    [verb, number, tag, scanned] => @end_trip(device, verb == "DONE", number, tag, scanned)
    ["TAKE", tag] => {
      at = @trips.find_where(trip => trip.tag == tag) else return "ERR no_job"
      if @trips.any(trip => trip.scanner == device) { return "ERR busy" }
      trip = @trips.remove(at)
      @start(device, tag, trip.to)
    }
    ["SHOW", tag] => "OK {tag} {@owners.get(tag) else return "ERR missing"} {@place(tag)}"
    else => panic("the model has no such command")
  }
}

fn Model.slot_of(self, tag: Str) -> Int? { @shelves.find_where(shelf => shelf == tag) }

fn Model.trip_for(self, tag: Str) -> Trip? { @trips.first_where(trip => trip.tag == tag) }

fn Model.lowest_free(self) -> Int? {
  for slot, shelf in @shelves {
    if shelf is none and not @trips.any(trip => trip.to == slot) { return slot }
  }

  none
}

fn Model.place(self, tag: Str) -> Text {
  slot = @slot_of(tag) else return "away"
  place = "{if @line.has(tag) { "wanted" } else { "stored" }} {label(slot)}"
  trip = @trip_for(tag) else return place
  to = trip.to else return "{place} fetching {trip.scanner}"
  "{place} moving {trip.scanner} {label(to)}"
}

fn Model.check_in(edit self, customer: Str, tag: Str) -> Text {
  if @owners.get(tag) is some(owner) and owner != customer { return "ERR not_yours" }
  if @slot_of(tag) is not none { return "ERR stored" }
  slot = @lowest_free() else return "ERR full"
  @shelves[slot] = tag
  @owners[tag] = customer
  "OK {label(slot)}"
}

fn Model.check_out(edit self, tag: Str) -> Text {
  if @line.has(tag) { return "ERR wanted" }
  @line.push(tag)
  "OK {@place(tag)}"
}

fn Model.cancel(edit self, tag: Str) -> Text {
  if not @line.has(tag) { return "ERR not_wanted" }
  if @trip_for(tag) is some(trip) and trip.to is none { return "ERR busy" }
  @line.retain(other => other != tag)
  "OK"
}

fn Model.next(edit self, scanner: Str) -> Text {
  if @trips.first_where(trip => trip.scanner == scanner) is some(trip) { return @describe(trip) }
  if @line.first_where(tag => @trip_for(tag) is none) is some(tag) {
    return @start(scanner, tag, none)
  }

  to = @lowest_free() else return "ERR no_work"
  for from in reverse 0..slot_count {
    tag = @shelves[from] else continue
    if @trip_for(tag) is none and to / 2 < from / 2 { return @start(scanner, tag, to) }
  }

  "ERR no_work"
}

fn Model.start(edit self, scanner: Str, tag: Str, to: Int?) -> Text {
  @trip_count += 1
  trip = Trip { number: @trip_count, scanner, tag, to }
  @trips.push(trip)
  @describe(trip)
}

fn Model.describe(self, trip: Trip) -> Text {
  from = @slot_of(trip.tag) else panic("a trip is for a stored set")
  set = "{trip.number} {trip.tag} {@owners[trip.tag]} {label(from)}"
  if trip.to is some(to) { "OK move {set} {label(to)}" } else { "OK fetch {set}" }
}

fn Model.end_trip(
  edit self,
  scanner: Str,
  is_done: Bool,
  number: Str,
  tag: Str,
  scanned: Str,
) -> Text {
  at = @trips.find_where(trip => trip.scanner == scanner and "{trip.number}" == number)
    else return "ERR no_job"
  trip = @trips[at]
  if trip.tag != tag { return "ERR wrong_set" }
  from = @slot_of(tag) else panic("a trip is for a stored set")
  if scanned != label(if is_done { trip.to else from } else { from }) { return "ERR wrong_slot" }

  _ = @trips.remove(at)
  if is_done { @shelves[from] = none }
  if trip.to is some(to) {
    if is_done { @shelves[to] = tag }
  } else {
    @line.retain(other => other != tag)
    if not is_done { @line.push(tag) }
  }

  "OK"
}
