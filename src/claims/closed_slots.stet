// What `Hotel.execute` claims for "Closed slots" in README.md.
// That they aren't free is claimed by `Warehouse.is_free`.
part of hotel

// Any slot in the layout can be closed or opened, which changes no other slot and no set. Nothing
// else closes or opens one, not even new settings that take it away.
spec fn Hotel.closes_or_opens_one_slot(
  self,
  before: Hotel,
  command: Command,
  accepted: Bool,
) -> Bool {
  if command is :act(_, :set_closed(slot, is_closed)) {
    accepted == before.warehouse.layout.has(slot)
      and (not accepted or @is_closed(slot) == is_closed)
      and (every other: Slot {
        other == slot or @is_closed(other) == before.is_closed(other)
      })
      and identical(@records, before.records)
      and identical(@warehouse.stays, before.warehouse.stays)
      and identical(@warehouse.swaps, before.warehouse.swaps)
  } else {
    identical(@warehouse.closed, before.warehouse.closed)
  }
}

// No check-in or put-back is given a closed slot.
spec fn Hotel.gives_no_closed_slot(self, answer: Answer) -> Bool {
  if answer is :put_in(slot) { not @is_closed(slot) }
}

// No set is headed for a closed slot unless it already was.
spec fn Hotel.starts_no_move_to_closed_slot(self, before: Hotel) -> Bool {
  every tag, stay in @warehouse.stays {
    if stay.target() is some(to) and @is_closed(to) { before.stay(tag)?.target() == to }
  }
}
