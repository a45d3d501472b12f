// What `Hotel.execute` claims for "Lost sets" in README.md.
part of hotel

// A scan that could leave a job can report its set lost instead. That ends the job, but the set
// keeps a move's target, and nothing else about it changes.
spec fn Hotel.loses_by_right_scan(self, before: Hotel, command: Command, accepted: Bool) -> Bool {
  if command is :act(stamp, :report_lost(scan)) {
    accepted == (before.is_own_job(stamp.by, scan) and scan.slot == before.stay(scan.tag)?.slot)
      and (not accepted
        or (before.stay(scan.tag) is some(was)
          and @stay(scan.tag)
            == Stay { ..was, job: none, is_lost: true, lost_target: was.target() }))
  }
}

// No worker is sent for a lost set.
spec fn sends_nobody_for_lost_set(before: Hotel, answer: Answer) -> Bool {
  if answer is :go(told) { not before.is_lost(told.tag) }
}

// A lost set's slot goes to no other until the set is found elsewhere.
spec fn Hotel.keeps_lost_sets_in_place(self, before: Hotel, command: Command) -> Bool {
  every tag, was in before.warehouse.stays {
    if was.is_lost and not (was.lost_target is some(to) and is_find_of(command, tag, to)) {
      @stay(tag)?.slot == was.slot and @warehouse.holders.get(was.slot) == tag
    }
  }
}

// A lost set may be in any slot that it held, so it gives none up, and no other set gets one.
spec fn Hotel.frees_no_slot_of_lost_set(self, before: Hotel) -> Bool {
  every slot, tag in before.warehouse.holders {
    if @is_lost(tag) { @warehouse.holders.get(slot) == tag }
  }
}

// Any scanner can find a lost set, in a slot that it holds and no other. It then has just that.
spec fn Hotel.finds_in_held_slot(self, before: Hotel, command: Command, accepted: Bool) -> Bool {
  if command is :act(stamp, :report_found(tag, slot)) {
    accepted == (before.is_lost(tag) and before.warehouse.holders.get(slot) == tag)
      and (not accepted
        or (not @is_lost(tag)
          and @is_put_down(tag, slot, stamp.at)
          and @stay(tag)?.target() is none))
  }
}

// Only LOST makes a set lost, and only FOUND ends that.
spec fn Hotel.loses_and_finds_only_by_report(self, before: Hotel, command: Command) -> Bool {
  every tag, stay in @warehouse.stays {
    if stay.is_lost != before.is_lost(tag) {
      command is :act(_, action) and match action {
        :report_lost(scan) => scan.tag == tag
        :report_found(named, _) => named == tag
        else => false
      }
    }
  }
}
