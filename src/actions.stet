// Carries out what counters and scanners ask for.
part of hotel

// Each action has a method of the same name, which checks whose set it is, has the warehouse make
// the change, adds the events and returns the answer.
fn Hotel.act(edit self, stamp: Stamp, action: Action) -> Answer {
  // Each method claims its own case of this, which keeps the proofs about history short.
  claim if succeeds and action is not :set_closed(_, _) {
    subject(action, result) is some(tag)
      and @records_action(old self, stamp, tag, (old self).incoming_of(action))
  }

  match action {
    :check_in(customer, tag) => @check_in(stamp, customer, tag)
    :put_back(customer, tag) => @put_back(stamp, customer, tag)
    :check_out(customer, tag) => @check_out(stamp, customer, tag)
    :cancel(customer, tag) => @cancel(stamp, customer, tag)
    :swap(customer, outgoing, incoming) => @swap(stamp, customer, outgoing, incoming)
    :release(customer, incoming) => @release(stamp, customer, incoming)
    :next_job => @next_job(stamp)
    :finish(scan) => @finish(stamp, scan)
    :leave(scan) => @leave(stamp, scan)
    :take_over(tag) => @take_over(stamp, tag)
    :report_lost(scan) => @report_lost(stamp, scan)
    :report_found(tag, slot) => @report_found(stamp, tag, slot)
    :set_closed(slot, is_closed) => @set_closed(slot, is_closed)
  }
}

fn Hotel.add_event(edit self, stamp: Stamp, tag: Tag, kind: EventKind, slot: Slot) {
  proved require @records.has(tag)

  @records[tag].add(Event { at: stamp.at, by: stamp.by, kind, slot })
}

// ## The counter's work

fn Hotel.check_in(edit self, stamp: Stamp, customer: Customer, tag: Tag) -> Answer {
  claim if succeeds { @records_action(old self, stamp, tag, none) }

  @check_new_or_own(customer, tag)
  slot = @warehouse.check_in(tag, stamp.at)
  if not @records.has(tag) { @records[tag] = Record { owner: customer } }
  @add_event(stamp, tag, :checked_in, slot)
  :put_in(slot)
}

fn Hotel.put_back(edit self, stamp: Stamp, customer: Customer, tag: Tag) -> Answer {
  claim if succeeds {
    @records_action(old self, stamp, tag, (old self).incoming_of(:put_back(customer, tag)))
  }

  @check_owner(customer, tag)
  if @warehouse.stays.has(tag) { fail Refusal.stored }
  old_slot = @records[tag].last_fetched_from() else fail Refusal.not_fetched
  released = @released_by_put_back(tag, old_slot)
  slot = @warehouse.put_back(tag, old_slot, released, stamp.at)
  if released is some(incoming) { @add_event(stamp, incoming, :released, old_slot) }
  @add_event(stamp, tag, :checked_in, slot)
  :put_in(slot)
}

// Returns the set that a put-back releases: another of the customer's that has the slot reserved.
fn Hotel.released_by_put_back(self, tag: Tag, old_slot: Slot) -> Tag? {
  proved require @records.has(tag)

  holder = try @warehouse.holders.get(old_slot)
  is_incoming = holder != tag and @warehouse.swaps.has(holder)
  if is_incoming and @records[holder].owner == @records[tag].owner { holder } else { none }
}

fn Hotel.check_out(edit self, stamp: Stamp, customer: Customer, tag: Tag) -> Answer {
  claim if succeeds { @records_action(old self, stamp, tag, none) }

  @check_owner(customer, tag)
  @warehouse.check_out(tag)
  stay = @warehouse.stays[tag]
  @add_event(stamp, tag, :checked_out, stay.slot)
  :checked_out(stay)
}

fn Hotel.cancel(edit self, stamp: Stamp, customer: Customer, tag: Tag) -> Answer {
  claim if succeeds {
    @records_action(old self, stamp, tag, (old self).incoming_of(:cancel(customer, tag)))
  }

  @check_owner(customer, tag)
  incoming = @warehouse.incoming_for.get(tag)
  @warehouse.cancel(tag)
  slot = @warehouse.stays[tag].slot
  @add_event(stamp, tag, :canceled, slot)
  if incoming is some(released) { @add_event(stamp, released, :released, slot) }
  :done
}

fn Hotel.swap(edit self, stamp: Stamp, customer: Customer, outgoing: Tag, incoming: Tag) -> Answer {
  claim if succeeds { @records_action(old self, stamp, outgoing, incoming) }

  @check_owner(customer, outgoing)
  was = @warehouse.stays.get(outgoing) else fail Refusal.away
  @check_new_or_own(customer, incoming)
  @warehouse.start_swap(outgoing, incoming)
  if not @records.has(incoming) { @records[incoming] = Record { owner: customer } }
  if was.turn is none { @add_event(stamp, outgoing, :checked_out, was.slot) }
  @add_event(stamp, incoming, :expected, was.slot)
  :checked_out(@warehouse.stays[outgoing])
}

fn Hotel.release(edit self, stamp: Stamp, customer: Customer, incoming: Tag) -> Answer {
  claim if succeeds { @records_action(old self, stamp, incoming, none) }

  @check_owner(customer, incoming)
  slot = @warehouse.release(incoming)
  @add_event(stamp, incoming, :released, slot)
  :done
}

fn Hotel.check_new_or_own(self, customer: Customer, tag: Tag) {
  if @records.get(tag) is some(record) and record.owner != customer { fail Refusal.not_yours }
}

fn Hotel.check_owner(self, customer: Customer, tag: Tag) {
  record = @records.get(tag) else fail Refusal.missing
  if record.owner != customer { fail Refusal.not_yours }
}

// ## The scanners' work

fn Hotel.next_job(edit self, stamp: Stamp) -> Answer {
  claim if succeeds {
    result is :go(told) and @records_action(old self, stamp, told.tag, none)
  }

  plan = @plan(stamp) else fail Refusal.no_work
  match plan {
    :resume(tag) => :go(@instruction(tag))
    :start(tag, task) => {
      @warehouse.start(stamp.by, tag, task)
      kind: EventKind = if task is :fetch { :fetch_started } else { :move_started }
      @add_event(stamp, tag, kind, @warehouse.stays[tag].slot)
      :go(@instruction(tag))
    }
  }
}

fn Hotel.finish(edit self, stamp: Stamp, scan: Scan) -> Answer {
  claim if succeeds {
    @records_action(old self, stamp, scan.tag, (old self).incoming_of(:finish(scan)))
  }

  incoming = @warehouse.incoming_for.get(scan.tag)
  task = @warehouse.finish(stamp.by, scan, stamp.at)
  @add_event(stamp, scan.tag, if task is :fetch { :fetched } else { :moved }, scan.slot)
  if task is :fetch and incoming is some(tag) { @add_event(stamp, tag, :reserved, scan.slot) }
  :done
}

fn Hotel.leave(edit self, stamp: Stamp, scan: Scan) -> Answer {
  claim if succeeds { @records_action(old self, stamp, scan.tag, none) }

  @warehouse.leave(stamp.by, scan, stamp.at)
  @add_event(stamp, scan.tag, :left, scan.slot)
  :done
}

fn Hotel.take_over(edit self, stamp: Stamp, tag: Tag) -> Answer {
  claim if succeeds { @records_action(old self, stamp, tag, none) }

  @warehouse.take_over(stamp.by, tag)
  @add_event(stamp, tag, :taken_over, @warehouse.stays[tag].slot)
  :go(@instruction(tag))
}

fn Hotel.report_lost(edit self, stamp: Stamp, scan: Scan) -> Answer {
  claim if succeeds { @records_action(old self, stamp, scan.tag, none) }

  @warehouse.report_lost(stamp.by, scan)
  @add_event(stamp, scan.tag, :lost, scan.slot)
  :done
}

fn Hotel.report_found(edit self, stamp: Stamp, tag: Tag, slot: Slot) -> Answer {
  claim if succeeds { @records_action(old self, stamp, tag, none) }

  if not @records.has(tag) { fail Refusal.missing }
  @warehouse.report_found(tag, slot, stamp.at)
  @add_event(stamp, tag, :found, slot)
  :done
}

fn Hotel.plan(self, stamp: Stamp) -> Plan? {
  planner.plan(@warehouse, stamp.by, stamp.at, @settle_time)
}

fn Hotel.instruction(self, tag: Tag) -> Instruction {
  proved require @warehouse.stays.get(tag)?.job is not none

  stay = @warehouse.stays[tag]
  job = stay.job else panic("the set has a job")
  Instruction { job, tag, owner: @records[tag].owner, slot: stay.slot }
}

// ## Both roles' work

fn Hotel.set_closed(edit self, slot: Slot, is_closed: Bool) -> Answer {
  @warehouse.set_closed(slot, is_closed)
  :done
}
