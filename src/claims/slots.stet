// What `Hotel.execute` claims for "Slots" in README.md.
// That no two sets share a slot is claimed in ../warehouse.stet, and labels are in ../slots.stet.
part of hotel

// A set enters the racks only by its own check-in or put-back, in its owner's name.
spec fn Hotel.enters_only_by_check_in_or_put_back(self, before: Hotel, command: Command) -> Bool {
  every tag, _ in @warehouse.stays {
    if before.stay(tag) is none {
      command is :act(_, :check_in(customer, named) | :put_back(customer, named))
        and named == tag
        and @owner(tag) == customer
    }
  }
}

// A check-in is refused only for another customer's tag, a stored set or full racks.
spec fn accepts_check_in(before: Hotel, command: Command, accepted: Bool) -> Bool {
  if not accepted and command is :act(_, :check_in(customer, tag)) {
    (before.owner(tag) is some(owner) and owner != customer)
      or before.stay(tag) is not none
      or every slot: Slot { not before.warehouse.is_free_for(tag, slot) }
  }
}

// A check-in is told the lowest slot that was free for it, which now holds the customer's set.
spec fn Hotel.checks_in_at_lowest_slot(
  self,
  before: Hotel,
  command: Command,
  answer: Answer,
) -> Bool {
  if command is :act(stamp, :check_in(customer, tag)) {
    answer is :put_in(slot)
      and before.warehouse.is_lowest_free_for(tag, slot)
      and @is_put_down(tag, slot, stamp.at)
      and @owner(tag) == customer
  }
}

// A set's slot changes only by a scan at its move's target, which ends the move or finds the set.
// It leaves the racks only by a scan at its slot, after its check-out.
spec fn Hotel.moves_or_leaves_only_by_scan(self, before: Hotel, command: Command) -> Bool {
  every tag, was in before.warehouse.stays {
    if @stay(tag) is some(now) {
      now.slot == was.slot
        or (was.job?.task == :move(now.slot) and is_scan_of(command, tag, now.slot))
        or (was.lost_target == now.slot and is_find_of(command, tag, now.slot))
    } else {
      before.is_wanted(tag) and was.is_being_fetched() and is_scan_of(command, tag, was.slot)
    }
  }
}

// New settings change no set, and are refused only if they'd take away a slot that's in use.
spec fn Hotel.changes_settings_safely(
  self,
  before: Hotel,
  command: Command,
  accepted: Bool,
) -> Bool {
  if command is :configure(settings) {
    identical(@records, before.records)
      and identical(@warehouse.stays, before.warehouse.stays)
      and identical(@warehouse.swaps, before.warehouse.swaps)
      and accepted == before.warehouse.fits(settings.layout)
      and (not accepted or @settings() == settings)
  } else {
    @settings() == before.settings()
  }
}

spec fn is_scan_of(command: Command, tag: Tag, slot: Slot) -> Bool {
  command is :act(_, :finish(scan)) and scan.tag == tag and scan.slot == slot
}
