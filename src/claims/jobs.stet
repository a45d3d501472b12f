// What `Hotel.execute` claims for "Check-outs and jobs" in README.md.
// That a scanner has one job at a time is claimed of `Warehouse`.
part of hotel

// The owner of a stored set can always check it out.
spec fn Hotel.accepts_check_out(self, before: Hotel, command: Command, accepted: Bool) -> Bool {
  if command is :act(_, :check_out(customer, tag)) {
    accepted
        == (before.owner(tag) == customer
          and before.stay(tag) is not none
          and not before.is_wanted(tag))
      and (not accepted or @is_wanted(tag))
  }
}

// The counter is told where the set is, and where it's going if it's being moved.
spec fn Hotel.tells_counter_the_place(self, command: Command, answer: Answer) -> Bool {
  if command is :act(_, :check_out(_, tag) | :swap(_, tag, _)) {
    answer is :checked_out(stay) and stay == @stay(tag)
  }
}

// Only a check-out or a swap makes a set wanted.
spec fn Hotel.checks_out_only_for_owner(self, before: Hotel, command: Command) -> Bool {
  every tag, _ in @warehouse.stays {
    if @is_wanted(tag) and not before.is_wanted(tag) {
      command is :act(_, :check_out(customer, named) | :swap(customer, named, _))
        and named == tag
        and @owner(tag) == customer
    }
  }
}

// A check-out stands until its set is fetched or its owner cancels it, whatever compaction does.
spec fn Hotel.keeps_check_outs(self, before: Hotel, command: Command) -> Bool {
  every tag, _ in @warehouse.stays {
    if before.is_wanted(tag) and not @is_wanted(tag) {
      command is :act(_, :cancel(customer, named)) and named == tag and @owner(tag) == customer
    }
  }
}

// The owner can cancel a check-out until a worker is sent for the set.
spec fn Hotel.accepts_cancel(self, before: Hotel, command: Command, accepted: Bool) -> Bool {
  if command is :act(_, :cancel(customer, tag)) {
    accepted
        == (before.owner(tag) == customer
          and before.is_wanted(tag)
          and before.job(tag)?.task != :fetch)
      and (not accepted or not @is_wanted(tag))
  }
}

// A check-out goes to the end of the line, as does a fetch that's left. No other turn changes.
spec fn Hotel.keeps_line_in_order(self, before: Hotel, command: Command, answer: Answer) -> Bool {
  if command is :act(_, action) and subject(action, answer) is some(tag) {
    if action is :check_out(_, _)
        or (action is :swap(_, _, _) and not before.is_wanted(tag))
        or (action is :leave(_) and before.job(tag)?.task == :fetch) {
      @warehouse.is_last_in_line(tag)
    } else {
      not @is_wanted(tag) or @stay(tag)?.turn == before.stay(tag)?.turn
    }
  }
}

// A scanner is sent to the slot that holds the set, and is the one that has the job.
spec fn Hotel.sends_scanner_to_the_set(self, command: Command, answer: Answer) -> Bool {
  if answer is :go(told) {
    @stay(told.tag) is some(stay)
      and stay.slot == told.slot
      and stay.job == told.job
      and @owner(told.tag) == told.owner
      and command is :act(stamp, _)
      and told.job.scanner == stamp.by
  }
}

// Only a scanner that asks is given a job.
spec fn Hotel.gives_no_job_unasked(self, before: Hotel, command: Command) -> Bool {
  if command is :act(_, :check_out(_, tag) | :cancel(_, tag) | :swap(_, tag, _)) {
    @job(tag) == before.job(tag)
  }
}

// Only a scan starts the settling time again.
spec fn Hotel.restarts_settling_only_by_scan(self, before: Hotel, command: Command) -> Bool {
  every tag, was in before.warehouse.stays {
    if @stay(tag) is some(now) and now.put_down_at != was.put_down_at {
      command is :act(_, :finish(_) | :leave(_) | :report_found(_, _))
    }
  }
}

// The count of jobs never goes back.
spec fn Hotel.keeps_count_of_jobs(self, before: Hotel) -> Bool {
  @warehouse.jobs_given >= before.warehouse.jobs_given
}

// A job's number is never used again, so a late scan can't end a newer job.
spec fn Hotel.gives_new_job_numbers(self, before: Hotel) -> Bool {
  every tag, stay in @warehouse.stays {
    if stay.job is some(job) and before.job(tag) != job { job.number > before.warehouse.jobs_given }
  }
}

// A job is finished by its own scanner's right scan, and by no other. A fetch then takes the set
// out of the racks, and a move leaves it in the slot that was scanned.
spec fn Hotel.finishes_by_right_scan(
  self,
  before: Hotel,
  command: Command,
  accepted: Bool,
) -> Bool {
  if command is :act(stamp, :finish(scan)) {
    if not before.is_own_job(stamp.by, scan) {
      not accepted
    } else if before.job(scan.tag)?.task is some(:move(to)) {
      accepted == (scan.slot == to) and (not accepted or @is_put_down(scan.tag, to, stamp.at))
    } else {
      accepted == (scan.slot == before.stay(scan.tag)?.slot)
        and (not accepted or @stay(scan.tag) is none)
    }
  }
}

// A job is left by a scan at the set's old slot, where the set then stays.
spec fn Hotel.leaves_job_by_right_scan(
  self,
  before: Hotel,
  command: Command,
  accepted: Bool,
) -> Bool {
  if command is :act(stamp, :leave(scan)) {
    accepted == (before.is_own_job(stamp.by, scan) and scan.slot == before.stay(scan.tag)?.slot)
      and (not accepted or @is_put_down(scan.tag, scan.slot, stamp.at))
  }
}

// A scanner that has no job can take over any other's.
spec fn accepts_take_over(before: Hotel, command: Command, accepted: Bool) -> Bool {
  if command is :act(stamp, :take_over(tag)) {
    accepted == (before.job(tag) is not none and before.warehouse.is_idle(stamp.by))
  }
}

// A job that's taken over is still for the same set and task.
spec fn takes_over_same_task(before: Hotel, command: Command, answer: Answer) -> Bool {
  if command is :act(_, :take_over(tag)) {
    answer is :go(told) and told.tag == tag and told.job.task == before.job(tag)?.task
  }
}

// A job stays with its scanner until that one scans it, or another takes it over.
spec fn Hotel.keeps_jobs_with_scanners(self, before: Hotel, command: Command) -> Bool {
  every tag, was in before.warehouse.stays {
    if was.job is some(job) and @job(tag) != job {
      command is :act(stamp, action) and match action {
        :take_over(named) => named == tag
        :finish(scan) | :leave(scan) | :report_lost(scan) =>
          scan.tag == tag and stamp.by == job.scanner
        else => false
      }
    }
  }
}

// A scanner that has a job is told it again, and any other starts the one that comes next.
spec fn Hotel.gives_job_that_comes_next(
  self,
  before: Hotel,
  command: Command,
  answer: Answer,
) -> Bool {
  if command is :act(stamp, :next_job) and answer is :go(told) {
    if before.warehouse.is_idle(stamp.by) {
      planner.comes_next(before.warehouse, told.tag, told.job.task, stamp.at, before.settle_time)
    } else {
      identical(self, before)
    }
  }
}

spec fn Hotel.has_work(self, stamp: Stamp) -> Bool {
  planner.has_work(@warehouse, stamp.by, stamp.at, @settle_time)
}
