// The requests that only read. Each is answered from one state of the hotel.
must only panic explicitly

import ./hotel { Event, Hotel }
import ./names { Customer, Tag }
import ./refusal { Refusal }
import ./slots { Layout, Slot }
import ./warehouse { Stay, Swap, Warehouse }

const page_size = 100  // The most lines that one listing has.

pub type Query =
  | show(Tag)
  | sets(Customer, after: Tag?)
  | slot(Slot)
  | history(Tag, skip: Size)
  | closed(after: Slot?)
  | swaps(after: Tag?)
  | layout

pub data Summary { tag: Tag, owner: Customer, stay: Stay?, swap: Swap? }

pub type Report =
  | set(Summary)
  | sets(List<Summary>)
  | empty_slot
  | closed_slot
  | events(List<Event>)
  | slots(List<Slot>)
  | layout(Layout)
  | refused(Refusal)

pub fn look_up(state: Hotel, query: Query) -> Report {
  // A set is found by its tag, if it was ever checked in or expected.
  claim if query is :show(tag) {
    if state.records.has(tag) {
      result is :set(found) and found.tag == tag
    } else {
      result == :refused(:missing)
    }
  }

  // A slot shows the set that's in it, has it as its target or has it reserved, and is only called
  // empty if it's free.
  claim if query is :slot(slot) {
    (result is :empty_slot) == state.warehouse.is_free(slot)
      and (result is :set(_))
        == ((any _, stay in state.warehouse.stays { is_at(stay, slot) })
          or any _, swap in state.warehouse.swaps { swap == :reserved(slot) })
  }

  claim if query is :slot(slot) and result is :set(found) {
    (found.stay is some(stay) and is_at(stay, slot)) or found.swap == :reserved(slot)
  }

  // Any other slot in the layout is called closed, and only if it is.
  claim if query is :slot(slot) {
    (result is :closed_slot) == (is_listed(state.warehouse, slot, none) and result is not :set(_))
  }

  // Only the layout's closed slots are listed.
  claim if query is :closed(after) {
    result is :slots(page) and every slot in page { is_listed(state.warehouse, slot, after) }
  }

  // Each set that's shown has its own owner and place, and a customer's list has no one else's.
  claim if result is :set(found) { is_true(state, found) }
  claim if query is :sets(customer, _) {
    result is :sets(page)
      and every found in page { is_true(state, found) and found.owner == customer }
  }

  // Only incoming sets are listed as swaps.
  claim if query is :swaps(_) {
    result is :sets(page)
      and every found in page { is_true(state, found) and found.swap is not none }
  }

  match query {
    :show(tag) => show(state, tag)
    :sets(customer, after) => :sets(sets_of(state, customer, after))
    :slot(slot) => {
      if not state.warehouse.layout.has(slot) { return :refused(:missing) }
      if state.warehouse.holders.get(slot) is some(tag) { return show(state, tag) }
      if state.warehouse.closed.has(slot) { :closed_slot } else { :empty_slot }
    }
    :history(tag, skip) => {
      record = state.records.get(tag) else return :refused(:missing)
      if skip >= record.history.size { return :events([]) }
      :events(record.history[skip..].first_items(page_size).map(event => event.value))
    }
    :closed(after) => :slots(closed_slots(state.warehouse, after))
    :swaps(after) => :sets(incoming_sets(state, after))
    :layout => :layout(state.warehouse.layout)
  }
}

spec fn is_at(stay: Stay, slot: Slot) -> Bool { stay.slot == slot or stay.target() == slot }

spec fn is_listed(racks: Warehouse, slot: Slot, after: Slot?) -> Bool {
  racks.closed.has(slot) and racks.layout.has(slot) and if after is some(last) { last < slot }
}

spec fn is_true(state: Hotel, found: Summary) -> Bool {
  state.records.get(found.tag)?.owner == found.owner
    and state.warehouse.stays.get(found.tag) == found.stay
    and state.warehouse.swaps.get(found.tag) == found.swap
}

fn show(state: Hotel, tag: Tag) -> Report {
  record = state.records.get(tag) else return :refused(:missing)
  :set(summary(state, tag, record.owner))
}

fn summary(state: Hotel, tag: Tag, owner: Customer) -> Summary {
  Summary { tag, owner, stay: state.warehouse.stays.get(tag), swap: state.warehouse.swaps.get(tag) }
}

// Returns a page of a customer's sets, in the order of their tags.
fn sets_of(state: Hotel, customer: Customer, after: Tag?) -> List<Summary> {
  claim every found in result { is_true(state, found) and found.owner == customer }

  var tags = List<Tag>()
  for tag, record in state.records {
    if after is some(last) and tag <= last { continue }
    if record.owner == customer { add_to_page(edit tags, tag) }
  }

  tags.map(tag => summary(state, tag, customer))
}

// Returns a page of the swaps' incoming sets, in the order of their tags.
fn incoming_sets(state: Hotel, after: Tag?) -> List<Summary> {
  claim every found in result { is_true(state, found) and found.swap is not none }

  var tags = List<Tag>()
  for tag, _ in state.warehouse.swaps {
    if after is some(last) and tag <= last { continue }
    add_to_page(edit tags, tag)
  }

  tags.map(tag => summary(state, tag, state.records[tag].owner))
}

// Keeps the lowest tags, in order. It holds only a page of them however many there are, so that a
// listing still works when the memory is full.
fn add_to_page(edit page: List<Tag>, tag: Tag) {
  claim every listed in page { listed == tag or (old page).has(listed) }

  if page.size == page_size and page[page_size - 1] < tag { return }
  page.insert(page.partition_point(listed => listed < tag), tag)
  page.truncate(page_size)
}

// Returns a page of the layout's closed slots. Walking the racks finds them in order, and needs no
// more memory than the page does, so it still works when the memory is full.
fn closed_slots(racks: Warehouse, after: Slot?) -> List<Slot> {
  claim every slot in result { is_listed(racks, slot, after) }

  var page = List<Slot>()
  for rack in 1..=racks.layout.racks {
    for level in 1..=racks.layout.levels {
      for position in 1..=racks.layout.positions {
        slot = Slot { rack, level, position }
        if after is some(last) and slot <= last { continue }
        if racks.closed.has(slot) { page.push(slot) }
        if page.size == page_size { return page }
      }
    }
  }

  page
}
