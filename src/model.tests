// A slow, plain tire hotel, written from the protocol's description. It calls none of the real
// code. A slot is just its label, and labels sort as slots do.

type RackCount = u8 where 1 <= it <= 4
type OneOrTwo = u8 where 1 <= it <= 2
type SettleHours = Int where it is 0 | 10

// The flags that a server is started with.
pub data Setup {
  racks: RackCount = 3,
  levels: OneOrTwo = 1,
  positions: OneOrTwo = 2,
  settle_hours: SettleHours = 0,
}

// Returns every slot's label, from the lowest.
pub fn Setup.labels(self) -> List<Text> {
  var labels = List<Text>()
  for rack in 1..=@racks {
    for level in 1..=@levels {
      for position in 1..=@positions { labels.push("R0{rack}-L{level}-P0{position}") }
    }
  }

  labels
}

// The labels of the largest layout that a Setup can have.
pub const all_labels: List<Text> = Setup { racks: 4, levels: 2, positions: 2 }.labels()

pub fn rack_of(label: Str) -> Text { label.first_bytes(3) }

// A trip with no `to` is a fetch.
data Trip { number: Int, scanner: Text, tag: Text, to: Text? }

// A swap has `outgoing` until that set has been fetched, and `reserved` from then on.
data Deal { incoming: Text, outgoing: Text?, reserved: Text? = none }

pub type Model {
  pub readonly setup: Setup = Setup {},
  pub now: Moment = Moment.epoch(),
  slots: Map<Text, Text> = Map(),  // each stored set's slot, by its tag
  put_down_at: Map<Text, Moment> = Map(),
  chalk: Map<Text, Text> = Map(),  // the slot that each set was last fetched from
  owners: Map<Text, Text> = Map(),
  histories: Map<Text, List<Text>> = Map(),
  closed: List<Text> = [],
  lost: List<Text> = [],
  may_be_at: Map<Text, Text> = Map(),  // the target of each set that was lost in a move
  deals: List<Deal> = [],
  line: List<Text> = [],
  trips: List<Trip> = [],
  trip_count: Int = 0,
}

// Requests, each with its sender, that leave three sets in a new model's upper slots for compaction
// to move.
pub fn spring() -> List<(Text, Text)> {
  labels = Setup {}.labels()
  var requests = List<(Text, Text)>()
  for i in 0..labels.size { requests.push(("desk", "CHECKIN ann T{i}")) }
  for i in 0..3 {
    requests.push(("desk", "CHECKOUT ann T{i}"))
    requests.push(("red", "NEXT"))
    requests.push(("red", "DONE {i + 1} T{i} {labels[i]}"))
  }

  requests
}

// Requests that can follow those. They reserve R03-L1-P02 for T0, and leave T6 expecting T4's slot.
pub fn swaps() -> List<(Text, Text)> {
  [
    ("desk", "SWAP ann T5 T0"),
    ("red", "NEXT"),
    ("red", "DONE 4 T5 R03-L1-P02"),
    ("desk", "SWAP ann T4 T6"),
  ]
}

// Requests that show all there is to see of ann's and bob's sets T0 to T7.
pub fn look_ups() -> List<Text> {
  var requests: List<Text> = ["LAYOUT", "SETS ann", "SETS bob", "SETS ann T3"]
  requests.append(["CLOSED", "CLOSED R01-L1-P02", "CLOSED R02-L2-P01", "SWAPS", "SWAPS T1"])
  for set in 0..=7 {
    requests.append(["SHOW T{set}", "HISTORY T{set}", "HISTORY T{set} 2"])
  }

  requests + all_labels.map(label => "SLOT {label}")
}

pub fn new() -> Model { Model {} }

// Returns false if the server would refuse to start with these flags.
pub fn Model.restart(edit self, setup: Setup) -> Bool {
  if @setup.labels().any(slot => @holder(slot) is not none and not setup.labels().has(slot)) {
    return false
  }

  @setup = setup
  true
}

pub type Ending = done | leave | lost

// Returns the request by which a worker ends a job, given the reply that described it.
pub fn scan_for(job: Str, ending: Ending) -> Text? {
  words = job.words().list()
  ["OK", "fetch" | "move", number, tag, _, from, ..] = words else return none
  match ending {
    :done => "DONE {number} {tag} {try words.last()}"
    :leave => "LEAVE {number} {tag} {from}"
    :lost => "LOST {number} {tag} {from}"
  }
}

pub fn Model.respond(edit self, device: Str, request: Str) -> Text {
  match request.words().list() {
    ["CHECKIN", customer, tag] => @check_in(device, customer, tag)
    ["PUTBACK", customer, tag] => @put_back(device, customer, tag)
    [verb, customer, tag] if verb is "CHECKOUT" | "CANCEL" => {
      owner = @owners.get(tag) else return "ERR missing"
      if owner != customer { return "ERR not_yours" }
      if not @slots.has(tag) { return "ERR away" }
      if verb == "CHECKOUT" { @check_out(device, tag) } else { @cancel(device, tag) }
    }
    ["SWAP", customer, outgoing, incoming] => @swap(device, customer, outgoing, incoming)
    ["RELEASE", customer, tag] => {
      owner = @owners.get(tag) else return "ERR missing"
      if owner != customer { return "ERR not_yours" }
      deal = @deals.first_where(other => other.incoming == tag) else return "ERR not_expected"
      @release(device, deal)
      "OK"
    }
    ["NEXT"] => @next(device)
    [verb, number, tag, scanned] => @end_trip(device, verb, number, tag, scanned)
    ["FOUND", tag, scanned] => @find(device, tag, scanned)
    ["TAKE", tag] => {
      at = @trips.find_where(trip => trip.tag == tag) else return "ERR no_job"
      if @trips.any(trip => trip.scanner == device) { return "ERR busy" }
      trip = @trips.remove(at)
      @start(device, tag, trip.to, "taken_over")
    }
    [verb, slot] if verb is "CLOSE" | "OPEN" => {
      if not @setup.labels().has(slot) { return "ERR missing" }
      @closed.retain(other => other != slot)
      if verb == "CLOSE" { @closed.push(slot) }
      "OK"
    }
    else => @look_up(request)
  }
}

// A listing isn't cut into pages here, so keep a test's below 100 lines.
fn Model.look_up(self, request: Str) -> Text {
  match request.words().list() {
    ["SHOW", tag] => if @owners.has(tag) { "OK {@set_line(tag)}" } else { "ERR missing" }
    ["SLOT", slot] => {
      if not @setup.labels().has(slot) { return "ERR missing" }
      if @holder(slot) is none and @closed.has(slot) { return "OK closed" }
      "OK {@set_line(@holder(slot) else return "OK empty")}"
    }
    ["SETS", customer] => @sets(customer, "")
    ["SETS", customer, after] => @sets(customer, after)
    ["HISTORY", tag] => @history(tag, 0)
    ["HISTORY", tag, skip] => @history(tag, skip.to_int() else panic("a bad number"))
    ["CLOSED"] => listing(@setup.labels().filter(slot => @closed.has(slot)))
    ["CLOSED", after] => listing(@setup.labels().filter(slot => @closed.has(slot) and slot > after))
    ["SWAPS"] => @incoming_sets("")
    ["SWAPS", after] => @incoming_sets(after)
    ["LAYOUT"] => "OK {@setup.racks} {@setup.levels} {@setup.positions}"
    else => panic("the model has no such command")
  }
}

fn listing(lines: [Text]) -> Text { "OK {lines.size}" + lines.map(line => "\n{line}").join("") }

fn Model.set_line(self, tag: Str) -> Text { "{tag} {@owners[tag]} {@place(tag)}" }

fn Model.sets(self, customer: Str, after: Str) -> Text {
  tags = @owners.keys().filter(tag => @owners[tag] == customer and tag > after)
  listing(tags.sorted().map(tag => @set_line(tag)))
}

fn Model.incoming_sets(self, after: Str) -> Text {
  tags = @deals.map(deal => deal.incoming).filter(tag => tag > after)
  listing(tags.sorted().map(tag => @set_line(tag)))
}

fn Model.history(self, tag: Str, skip: Int) -> Text {
  events = @histories.get(tag) else return "ERR missing"
  listing(events[min(skip, events.size)..])
}

fn Model.note(edit self, device: Str, tag: Str, event: Str) {
  @note_at(device, tag, event, @slots[tag])
}

fn Model.note_at(edit self, device: Str, tag: Str, event: Str, slot: Str) {
  @histories.get_or_insert(tag, []).push("{@now} {event} {slot} {device}")
}

fn Model.trip_for(self, tag: Str) -> Trip? { @trips.first_where(trip => trip.tag == tag) }

fn Model.deal_for(self, tag: Str) -> Deal? {
  @deals.first_where(deal => deal.incoming == tag or deal.outgoing == tag)
}

// Returns the set that's in a slot, is being moved there, may be there or has it reserved.
fn Model.holder(self, slot: Str) -> Text? {
  for tag, at in @slots {
    if at == slot or @trip_for(tag)?.to == slot or @may_be_at.get(tag) == slot { return tag }
  }

  @deals.first_where(deal => deal.reserved == slot)?.incoming
}

fn Model.lowest_free(self) -> Text? {
  @setup.labels().first_where(slot => @holder(slot) is none and not @closed.has(slot))
}

// A set that seems to have been put down well into the future has settled too.
fn Model.is_settling(self, tag: Str) -> Bool {
  settle_time = 1h * @setup.settle_hours
  @now - settle_time < @put_down_at[tag] < @now + settle_time
}

fn Model.place(self, tag: Str) -> Text {
  if @deal_for(tag) is some(deal) and deal.incoming == tag {
    if deal.outgoing is some(outgoing) { return "expected {outgoing}" }
    if deal.reserved is some(reserved) { return "reserved {reserved}" }
  }

  slot = @slots.get(tag) else return "away"
  place = "{if @line.has(tag) { "wanted" } else { "stored" }} {slot}"
  if @may_be_at.get(tag) is some(target) { return "{place} lost {target}" }
  trip = @trip_for(tag) else return if @lost.has(tag) { "{place} lost" } else { place }
  to = trip.to else return "{place} fetching {trip.scanner}"
  "{place} moving {trip.scanner} {to}"
}

fn Model.check_in(edit self, device: Str, customer: Str, tag: Str) -> Text {
  if @owners.get(tag) is some(owner) and owner != customer { return "ERR not_yours" }
  if @slots.has(tag) { return "ERR stored" }
  open = @setup.labels().filter(slot => not @closed.has(slot))
  slot = open.first_where(label => (@holder(label) else tag) == tag) else return "ERR full"
  @shelve(device, customer, tag, slot)
}

fn Model.put_back(edit self, device: Str, customer: Str, tag: Str) -> Text {
  if not @owners.has(tag) { return "ERR missing" }
  if @owners[tag] != customer { return "ERR not_yours" }
  if @slots.has(tag) { return "ERR stored" }
  slot = @chalk.get(tag) else return "ERR not_fetched"

  before = copy self
  if @deals.first_where(other => other.reserved == slot) is some(deal) {
    if deal.incoming != tag and @owners[deal.incoming] == customer { @release(device, deal) }
  }

  if @setup.labels().has(slot) and not @closed.has(slot) and (@holder(slot) else tag) == tag {
    return @shelve(device, customer, tag, slot)
  }

  reply = @check_in(device, customer, tag)
  if reply == "ERR full" { self = before }
  reply
}

fn Model.shelve(edit self, device: Str, customer: Str, tag: Str, slot: Str) -> Text {
  @deals.retain(deal => deal.incoming != tag)
  @slots[tag] = slot
  @put_down_at[tag] = @now
  @owners[tag] = customer
  @note(device, tag, "checked_in")
  "OK {slot}"
}

fn Model.check_out(edit self, device: Str, tag: Str) -> Text {
  if @line.has(tag) { return "ERR wanted" }
  @line.push(tag)
  @note(device, tag, "checked_out")
  "OK {@place(tag)}"
}

fn Model.cancel(edit self, device: Str, tag: Str) -> Text {
  if not @line.has(tag) { return "ERR not_wanted" }
  if @trip_for(tag) is some(trip) and trip.to is none { return "ERR busy" }
  @line.retain(other => other != tag)
  @note(device, tag, "canceled")
  if @deal_for(tag) is some(deal) { @release(device, deal) }
  "OK"
}

fn Model.swap(edit self, device: Str, customer: Str, outgoing: Str, incoming: Str) -> Text {
  if not @owners.has(outgoing) { return "ERR missing" }
  if @owners[outgoing] != customer { return "ERR not_yours" }
  if not @slots.has(outgoing) { return "ERR away" }
  if @owners.has(incoming) and @owners[incoming] != customer { return "ERR not_yours" }
  if @slots.has(incoming) { return "ERR stored" }
  if @deal_for(outgoing) is not none or @deal_for(incoming) is not none { return "ERR swapping" }

  _ = @check_out(device, outgoing)
  @owners[incoming] = customer
  @deals.push(Deal { incoming, outgoing })
  @note_at(device, incoming, "expected", @slots[outgoing])
  "OK {@place(outgoing)}"
}

fn Model.release(edit self, device: Str, deal: Deal) {
  slot = deal.reserved else @slots[deal.outgoing else panic("a deal has one or the other")]
  @note_at(device, deal.incoming, "released", slot)
  @deals.retain(other => other != deal)
}

fn Model.next(edit self, scanner: Str) -> Text {
  if @trips.first_where(trip => trip.scanner == scanner) is some(trip) { return @describe(trip) }
  if @line.first_where(tag => @trip_for(tag) is none and not @lost.has(tag)) is some(tag) {
    return @start(scanner, tag, none, "fetch_started")
  }

  to = @lowest_free() else return "ERR no_work"
  for from in @setup.labels().reversed() {
    tag = @holder(from) else continue
    if @lost.has(tag) or not @slots.has(tag) { continue }
    if @trip_for(tag) is none and not @is_settling(tag) and rack_of(to) < rack_of(from) {
      return @start(scanner, tag, to, "move_started")
    }
  }

  "ERR no_work"
}

fn Model.start(edit self, scanner: Str, tag: Str, to: Text?, event: Str) -> Text {
  @note(scanner, tag, event)
  @trip_count += 1
  trip = Trip { number: @trip_count, scanner, tag, to }
  @trips.push(trip)
  @describe(trip)
}

fn Model.describe(self, trip: Trip) -> Text {
  from = @slots[trip.tag]
  set = "{trip.number} {trip.tag} {@owners[trip.tag]} {from}"
  if trip.to is some(to) { "OK move {set} {to}" } else { "OK fetch {set}" }
}

fn Model.end_trip(edit self, scanner: Str, verb: Str, number: Str, tag: Str, scanned: Str) -> Text {
  at = @trips.find_where(trip => trip.scanner == scanner and "{trip.number}" == number)
    else return "ERR no_job"
  trip = @trips[at]
  if trip.tag != tag { return "ERR wrong_set" }
  from = @slots[tag]
  is_done = verb == "DONE"
  if scanned != (if is_done { trip.to else from } else { from }) { return "ERR wrong_slot" }

  _ = @trips.remove(at)
  if verb == "LOST" {
    @lost.push(tag)
    if trip.to is some(target) { @may_be_at[tag] = target }
    @note(scanner, tag, "lost")
    return "OK"
  }

  @slots[tag] = scanned
  @put_down_at[tag] = @now
  @note(
    scanner,
    tag,
    if not is_done { "left" } else if trip.to is none { "fetched" } else { "moved" },
  )
  if trip.to is none {
    @line.retain(other => other != tag)
    if is_done { _ = @slots.swap_remove(tag) } else { @line.push(tag) }
    if is_done { @chalk[tag] = scanned }
    if is_done and @deals.find_where(deal => deal.outgoing == tag) is some(index) {
      incoming = @deals[index].incoming
      @deals[index] = Deal { incoming, outgoing: none, reserved: scanned }
      @note_at(scanner, incoming, "reserved", scanned)
    }
  }

  "OK"
}

fn Model.find(edit self, scanner: Str, tag: Str, scanned: Str) -> Text {
  if not @owners.has(tag) { return "ERR missing" }
  if not @lost.has(tag) { return "ERR not_lost" }
  if @holder(scanned) != tag { return "ERR wrong_slot" }
  _ = @may_be_at.swap_remove(tag)
  @slots[tag] = scanned
  @lost.retain(other => other != tag)
  @put_down_at[tag] = @now
  @note(scanner, tag, "found")
  "OK"
}
