// What `Hotel.execute` claims for "Put-backs" in README.md.
// Which set a put-back releases is part of `keeps_swaps_until_ended`.
part of hotel

// The owner of a set that has been fetched can put it back, unless there's no slot for it.
spec fn accepts_put_back(before: Hotel, command: Command, accepted: Bool) -> Bool {
  if not accepted and command is :act(_, :put_back(customer, tag)) {
    if before.owner(tag) == customer
        and before.stay(tag) is none
        and before.old_slot(tag) is some(old_slot) {
      not before.may_go_back(tag, old_slot)
        and every slot: Slot { not before.warehouse.is_free_for(tag, slot) }
    }
  }
}

// A set whose reserved slot is open is never turned away, if it has ever been fetched.
spec fn accepts_reserved_put_back(before: Hotel, command: Command, accepted: Bool) -> Bool {
  if command is :act(_, :put_back(customer, tag)) and before.owner(tag) == customer {
    if before.swap_of(tag) is some(:reserved(slot)) and not before.is_closed(slot) {
      accepted or before.old_slot(tag) is none
    }
  }
}

// A set that's put back is in the slot that the counter is told. That's the one that it was last
// fetched from if it may have that, and otherwise the one that a check-in would get.
spec fn Hotel.puts_back_in_right_slot(
  self,
  before: Hotel,
  command: Command,
  answer: Answer,
) -> Bool {
  if command is :act(stamp, :put_back(customer, tag)) {
    before.owner(tag) == customer
      and before.stay(tag) is none
      and answer is :put_in(slot)
      and @is_put_down(tag, slot, stamp.at)
      and before.old_slot(tag) is some(old_slot)
      and if before.may_go_back(tag, old_slot) {
        slot == old_slot
      } else {
        before.warehouse.is_lowest_free_for(tag, slot)
      }
  }
}

// A put-back never disturbs a set that's in the racks, or another customer's swap.
spec fn Hotel.puts_back_without_disturbing(self, before: Hotel, command: Command) -> Bool {
  if command is :act(_, :put_back(customer, _)) {
    (every tag, was in before.warehouse.stays { @stay(tag) == was })
      and every tag, was in before.warehouse.swaps {
        before.owner(tag) == customer or @swap_of(tag) == was
      }
  }
}

// Whether the slot is free, or is open and reserved for this set or another of its owner's.
spec fn Hotel.may_go_back(self, tag: Tag, slot: Slot) -> Bool {
  @warehouse.is_free(slot)
    or (not @is_closed(slot) and any other, swap in @warehouse.swaps {
      swap == :reserved(slot) and @owner(other) == @owner(tag)
    })
}
