// What `Hotel.execute` claims for "History and look-ups" in README.md.
// The claims on look-ups are in ../queries.stet.
part of hotel

// An action changes only the set that it names, or that its answer sends the scanner to, and the
// incoming set of that one's swap, or the one that a put-back releases. Each change adds its one
// event to that set's history.
spec fn Hotel.records_subject(self, before: Hotel, command: Command, answer: Answer) -> Bool {
  if command is :act(stamp, action) and action is not :set_closed(_, _) {
    subject(action, answer) is some(tag)
      and @changes_only(before, tag, before.incoming_of(action))
      and @records_change(before, stamp, tag)
  }
}

// An incoming set that changes along with another is away, and gains its own event.
spec fn Hotel.records_incoming(self, before: Hotel, command: Command, accepted: Bool) -> Bool {
  if accepted and command is :act(stamp, action) and before.incoming_of(action) is some(tag) {
    before.stay(tag) is none and @stay(tag) is none and @records_change(before, stamp, tag)
  }
}

// Returns the incoming set that an action may change along with its subject.
spec fn Hotel.incoming_of(self, action: Action) -> Tag? {
  match action {
    :swap(_, _, incoming) => incoming
    :cancel(_, tag) => @warehouse.incoming_for.get(tag)
    :finish(scan) => @warehouse.incoming_for.get(scan.tag)
    :put_back(customer, tag) => {
      holder = try @warehouse.holders.get(try @old_slot(tag))
      is_released = holder != tag and @stay(holder) is none and @owner(holder) == customer
      if is_released { holder } else { none }
    }
    else => none
  }
}

// Whether no set but these has changed, and each that has gained its event and lost none.
spec fn Hotel.records_action(self, before: Hotel, stamp: Stamp, tag: Tag, incoming: Tag?) -> Bool {
  @keeps_records(before)
    and @changes_only(before, tag, incoming)
    and @records_change(before, stamp, tag)
    and if incoming is some(other) {
      before.stay(other) is none and @stay(other) is none and @records_change(before, stamp, other)
    }
}

spec fn Hotel.keeps_records(self, before: Hotel) -> Bool {
  every tag, was in before.records {
    @records.get(tag) is some(now)
      and now.owner == was.owner
      and was.history.is_prefix_of(now.history)
  }
}

spec fn Hotel.changes_only(self, before: Hotel, tag: Tag, incoming: Tag?) -> Bool {
  every other: Tag {
    other == tag
      or other == incoming
      or (identical(@records.get(other), before.records.get(other))
        and identical(@stay(other), before.stay(other))
        and @swap_of(other) == before.swap_of(other))
  }
}

// Whether the set's history has one more event if the set has changed, and no more if it hasn't.
// That event has to say what happened, where, when and at whose request.
spec fn Hotel.records_change(self, before: Hotel, stamp: Stamp, tag: Tag) -> Bool {
  has_same_stay = @stay(tag) == before.stay(tag)
  if has_same_stay and @swap_of(tag) == before.swap_of(tag) {
    return @event_count(tag) == before.event_count(tag)
  }

  @event_count(tag) == before.event_count(tag) + 1
    and @records.get(tag)?.history.last() is some(event)
    and (if has_same_stay {
      before.describes_swap(event, before.swap_of(tag), @swap_of(tag))
    } else {
      describes(event, before.stay(tag), @stay(tag))
    })
    and event.by == stamp.by
    and event.at == stamp.at
}

// Whether the event is a true account of how a set changed, whichever command changed it.
spec fn describes(event: Event, before: Stay?, after: Stay?) -> Bool {
  was = before else return event.kind == :checked_in and event.slot == after?.slot
  now = after else return event.kind == :fetched and event.slot == was.slot
  event.slot == now.slot and match event.kind {
    :checked_in | :fetched | :expected | :reserved | :released => false
    :checked_out => was.turn is none and now.turn is not none
    :canceled => was.turn is not none and now.turn is none
    :fetch_started => was.job is none and now.job?.task is some(:fetch)
    :move_started => was.job is none and now.job?.task is some(:move(_))
    :moved => now.slot != was.slot and not was.is_lost
    :left => was.job is not none and now.job is none and now.slot == was.slot and not now.is_lost
    :taken_over =>
      was.job is some(first) and now.job is some(second) and first.scanner != second.scanner
    :lost => not was.is_lost and now.is_lost
    :found => was.is_lost and not now.is_lost
  }
}

// The same for a change to an incoming set's swap.
spec fn Hotel.describes_swap(self, event: Event, before: Swap?, after: Swap?) -> Bool {
  was = before
    else return event.kind == :expected and after is some(begun) and @is_at(begun, event.slot)
  now = after else return event.kind == :released and @is_at(was, event.slot)
  event.kind == :reserved and was is :expected(_) and now == :reserved(event.slot)
}

spec fn Hotel.is_at(self, swap: Swap, slot: Slot) -> Bool {
  match swap {
    :expected(outgoing) => @stay(outgoing)?.slot == slot
    :reserved(reserved) => reserved == slot
  }
}
