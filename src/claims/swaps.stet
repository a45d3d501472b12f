// What `Hotel.execute` claims for "Swaps" in README.md.
// That a reserved slot holds no set is also claimed in ../warehouse.stet.
part of hotel

// A customer can swap a stored set for a new one or for one of theirs that's away, unless either
// is in a swap already. The first is then checked out, and the second is expected.
spec fn Hotel.accepts_swap(self, before: Hotel, command: Command, accepted: Bool) -> Bool {
  if command is :act(_, :swap(customer, outgoing, incoming)) {
    accepted
        == (before.owner(outgoing) == customer
          and before.stay(outgoing) is not none
          and (before.owner(incoming) is none or before.owner(incoming) == customer)
          and before.stay(incoming) is none
          and before.swap_of(incoming) is none
          and every _, swap in before.warehouse.swaps { swap != :expected(outgoing) })
      and (not accepted
        or (@is_wanted(outgoing)
          and @swap_of(incoming) == :expected(outgoing)
          and @owner(incoming) == customer))
  }
}

// Only SWAP starts a swap.
spec fn Hotel.starts_no_other_swap(self, before: Hotel, command: Command) -> Bool {
  every tag, _ in @warehouse.swaps {
    if before.swap_of(tag) is none { command is :act(_, :swap(_, _, named)) and named == tag }
  }
}

// The owner of an incoming set can always release it.
spec fn accepts_release(before: Hotel, command: Command, accepted: Bool) -> Bool {
  if command is :act(_, :release(customer, tag)) {
    accepted == (before.owner(tag) == customer and before.swap_of(tag) is not none)
  }
}

// A swap ends just when its incoming set is checked in, put back or released, its outgoing one's
// check-out is canceled, or its owner puts back a set that was last fetched from its reserved
// slot. Until then it changes only in the step that fetches the outgoing set, which reserves the
// slot that that was in.
spec fn Hotel.keeps_swaps_until_ended(
  self,
  before: Hotel,
  command: Command,
  accepted: Bool,
) -> Bool {
  every tag, was in before.warehouse.swaps {
    if accepted and command is :act(_, action) and before.ends_swap(action, tag, was) {
      @swap_of(tag) is none
    } else if was is :expected(outgoing) and @stay(outgoing) is none {
      before.stay(outgoing) is some(fetched) and @swap_of(tag) == :reserved(fetched.slot)
    } else {
      @swap_of(tag) == was
    }
  }
}

// No other set is put in a reserved slot or is sent there, unless a put-back has released it.
spec fn Hotel.keeps_reserved_slots_empty(self, before: Hotel, command: Command) -> Bool {
  every tag, was in before.warehouse.swaps {
    is_released = command is :act(_, :put_back(customer, _))
      and before.owner(tag) == customer
      and @swap_of(tag) is none
    if was is :reserved(slot) and not is_released {
      every other, stay in @warehouse.stays {
        other == tag or (stay.slot != slot and stay.target() != slot)
      }
    }
  }
}

// A customer whose reserved slot is open is never turned away.
spec fn accepts_reserved_check_in(before: Hotel, command: Command, accepted: Bool) -> Bool {
  if command is :act(_, :check_in(customer, tag)) and before.owner(tag) == customer {
    if before.swap_of(tag) is some(:reserved(slot)) and not before.is_closed(slot) { accepted }
  }
}

spec fn Hotel.ends_swap(self, action: Action, incoming: Tag, swap: Swap) -> Bool {
  match action {
    :check_in(_, tag) | :release(_, tag) => tag == incoming
    :cancel(_, tag) => swap == :expected(tag)
    :put_back(customer, tag) => tag == incoming
      or (@owner(incoming) == customer and swap is :reserved(slot) and @old_slot(tag) == slot)
    else => false
  }
}
