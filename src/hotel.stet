// All that's saved, and the commands that change it. Nothing here waits or reads the clock, since a
// restart runs the logged commands again.
import bytes { Bytes }
import ./names { Customer, Device, Tag }
import ./planner { Plan }
import ./refusal { Refusal }
import ./slots { Layout, Slot }
import ./warehouse { Job, Scan, Stay, Warehouse }

// What's kept about a set, even while it's on its owner's car.
pub data Record { owner: Customer, history: List<Event> = [] }

// `slot` is where the set was once this had happened, or for :fetched, where it was taken from.
pub data Event { at: Moment, by: Device, kind: EventKind, slot: Slot }

pub type EventKind =
  | checked_in
  | checked_out
  | canceled
  | fetch_started
  | fetched
  | move_started
  | moved
  | left
  | taken_over

// `settle_time` is how long compaction leaves a set alone after it's put down.
pub data Settings { layout: Layout, settle_time: Duration }

pub type Hotel {
  pub readonly warehouse: Warehouse,
  pub readonly records: Map<Tag, Record> = Map(),
  settle_time: Duration,
}

pub Hotel is Bytes

pub fn Hotel.new(settings: Settings) -> Hotel {
  Hotel { warehouse: Warehouse.new(settings.layout), settle_time: settings.settle_time }
}

pub fn Hotel.settings(self) -> Settings {
  Settings { layout: @warehouse.layout, settle_time: @settle_time }
}

pub type Action =
  | check_in(customer: Customer, tag: Tag)
  | check_out(customer: Customer, tag: Tag)
  | cancel(customer: Customer, tag: Tag)
  | next_job
  | finish(Scan)
  | leave(Scan)
  | take_over(Tag)

// Who asked for an action, and when.
pub data Stamp { by: Device, at: Moment }

pub type Command = act(Stamp, Action) | configure(Settings)
pub Command is Bytes

// What a scanner is told: go to `slot` for the set with this tag.
pub data Instruction { job: Job, tag: Tag, owner: Customer, slot: Slot }

pub type Answer = put_in(Slot) | requested(Stay) | go(Instruction) | done

// Scanners keep asking while there's no work. What's refused here isn't logged.
pub fn Hotel.precheck(self, command: Command) fails Refusal {
  if command is :act(stamp, :next_job) and @plan(stamp) is none { fail Refusal.no_work }
}

pub fn Hotel.execute(edit self, command: Command) -> Answer fails Refusal {
  match command {
    :act(stamp, action) => @act(stamp, action)
    :configure(settings) => {
      @warehouse.set_layout(settings.layout)
      @settle_time = settings.settle_time
      :done
    }
  }
}

fn Hotel.act(edit self, stamp: Stamp, action: Action) -> Answer {
  match action {
    :check_in(customer, tag) => :put_in(@check_in(stamp, customer, tag))
    :check_out(customer, tag) => :requested(@check_out(stamp, customer, tag))
    :cancel(customer, tag) => {
      @check_owner(customer, tag)
      @warehouse.cancel_request(tag)
      @record(stamp, tag, :canceled, @warehouse.stays[tag].slot)
      :done
    }
    :next_job => :go(@next_job(stamp))
    :finish(scan) => {
      task = @warehouse.finish(stamp.by, scan, stamp.at)
      @record(stamp, scan.tag, if task is :fetch { :fetched } else { :moved }, scan.slot)
      :done
    }
    :leave(scan) => {
      @warehouse.leave(stamp.by, scan, stamp.at)
      @record(stamp, scan.tag, :left, scan.slot)
      :done
    }
    :take_over(tag) => {
      @warehouse.take_over(stamp.by, tag)
      @record(stamp, tag, :taken_over, @warehouse.stays[tag].slot)
      :go(@instruction(tag))
    }
  }
}

fn Hotel.record(edit self, stamp: Stamp, tag: Tag, kind: EventKind, slot: Slot) {
  @records[tag].history.push(Event { at: stamp.at, by: stamp.by, kind, slot })
}

fn Hotel.check_in(edit self, stamp: Stamp, customer: Customer, tag: Tag) -> Slot {
  if @records.get(tag) is some(record) and record.owner != customer { fail Refusal.not_yours }
  slot = @warehouse.store(tag, stamp.at)
  if not @records.has(tag) { @records[tag] = Record { owner: customer } }
  @record(stamp, tag, :checked_in, slot)
  slot
}

fn Hotel.check_out(edit self, stamp: Stamp, customer: Customer, tag: Tag) -> Stay {
  @check_owner(customer, tag)
  @warehouse.request(tag)
  stay = @warehouse.stays[tag]
  @record(stamp, tag, :checked_out, stay.slot)
  stay
}

fn Hotel.check_owner(self, customer: Customer, tag: Tag) {
  record = @records.get(tag) else fail Refusal.missing
  if record.owner != customer { fail Refusal.not_yours }
}

fn Hotel.plan(self, stamp: Stamp) -> Plan? {
  planner.plan(@warehouse, stamp.by, stamp.at, @settle_time)
}

fn Hotel.next_job(edit self, stamp: Stamp) -> Instruction {
  plan = @plan(stamp) else fail Refusal.no_work
  match plan {
    :resume(tag) => @instruction(tag)
    :start(tag, task) => {
      @warehouse.start(stamp.by, tag, task)
      kind: EventKind = if task is :fetch { :fetch_started } else { :move_started }
      @record(stamp, tag, kind, @warehouse.stays[tag].slot)
      @instruction(tag)
    }
  }
}

fn Hotel.instruction(self, tag: Tag) -> Instruction {
  stay = @warehouse.stays[tag]
  job = stay.job else panic("the set has a job")
  Instruction { job, tag, owner: @records[tag].owner, slot: stay.slot }
}
