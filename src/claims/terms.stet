// The words that the claims in this folder share.
part of hotel

spec fn Hotel.owner(self, tag: Tag) -> Customer? { @records.get(tag)?.owner }
spec fn Hotel.event_count(self, tag: Tag) -> Int { @records.get(tag)?.history.size else 0 }
spec fn Hotel.stay(self, tag: Tag) -> Stay? { @warehouse.stays.get(tag) }
spec fn Hotel.job(self, tag: Tag) -> Job? { @stay(tag)?.job }
spec fn Hotel.swap_of(self, tag: Tag) -> Swap? { @warehouse.swaps.get(tag) }
spec fn Hotel.is_wanted(self, tag: Tag) -> Bool { @stay(tag)?.turn is not none }
spec fn Hotel.is_lost(self, tag: Tag) -> Bool { @stay(tag) is some(stay) and stay.is_lost }
spec fn Hotel.is_closed(self, slot: Slot) -> Bool { @warehouse.closed.has(slot) }
spec fn Hotel.old_slot(self, tag: Tag) -> Slot? { @records.get(tag)?.last_fetched_from() }

// Whether the scanned set has a job, which is this scanner's and has the number that it gave.
spec fn Hotel.is_own_job(self, scanner: Device, scan: Scan) -> Bool {
  @job(scan.tag) is some(job) and job.scanner == scanner and job.number == scan.job_number
}

// Whether the set is in this slot with no job, and its settling time began at `at`.
spec fn Hotel.is_put_down(self, tag: Tag, slot: Slot, at: Moment) -> Bool {
  @stay(tag) is some(stay) and stay.slot == slot and stay.job is none and stay.put_down_at == at
}

spec fn is_find_of(command: Command, tag: Tag, slot: Slot) -> Bool {
  command is :act(_, :report_found(named, scanned)) and named == tag and scanned == slot
}

spec fn subject(action: Action, answer: Answer) -> Tag? {
  match action {
    :check_in(_, tag) | :check_out(_, tag) | :cancel(_, tag) | :take_over(tag) => tag
    :finish(scan) | :leave(scan) | :report_lost(scan) => scan.tag
    :report_found(tag, _) | :release(_, tag) | :put_back(_, tag) => tag
    :swap(_, outgoing, _) => outgoing
    :next_job => if answer is :go(told) { told.tag } else { none }
    :set_closed(_, _) => none
  }
}
