// The requests that only read. Each is answered from one state of the hotel.
import ./hotel { Event, Hotel, Settings }
import ./names { Customer, Tag }
import ./refusal { Refusal }
import ./slots { Slot }
import ./warehouse { Stay }

const page_size = 100  // The most lines that one listing has.

pub type Query =
  | show(Tag)
  | sets(Customer, after: Tag?)
  | slot(Slot)
  | history(Tag, skip: Size)
  | settings

pub data Summary { tag: Tag, owner: Customer, stay: Stay? }

pub type Report =
  | set(Summary)
  | sets(List<Summary>)
  | empty_slot
  | events(List<Event>)
  | settings(Settings)
  | refused(Refusal)

pub fn look_up(state: Hotel, query: Query) -> Report {
  match query {
    :show(tag) => show(state, tag)
    :sets(customer, after) => :sets(sets_of(state, customer, after))
    :slot(slot) => {
      if not state.warehouse.layout.has(slot) { return :refused(:missing) }
      show(state, state.warehouse.holders.get(slot) else return :empty_slot)
    }
    :history(tag, skip) => {
      record = state.records.get(tag) else return :refused(:missing)
      if skip >= record.history.size { return :events([]) }
      :events(record.history[skip..].first_items(page_size))
    }
    :settings => :settings(state.settings())
  }
}

fn show(state: Hotel, tag: Tag) -> Report {
  record = state.records.get(tag) else return :refused(:missing)
  :set(summary(state, tag, record.owner))
}

fn summary(state: Hotel, tag: Tag, owner: Customer) -> Summary {
  Summary { tag, owner, stay: state.warehouse.stays.get(tag) }
}

// Returns a page of a customer's sets, in the order of their tags.
fn sets_of(state: Hotel, customer: Customer, after: Tag?) -> List<Summary> {
  var tags = List<Tag>()
  for tag, record in state.records {
    if after is some(last) and tag <= last { continue }
    if record.owner == customer { tags.push(tag) }
  }

  tags.sort()
  tags.first_items(page_size).map(tag => summary(state, tag, customer))
}
