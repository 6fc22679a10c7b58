// Which operators may have records, and how large those are. This is the part that they share,
// through the hub. Each operator's own task keeps its record.
import shared_state { Table, Visitor }
import ./budget
import ./hub { OperatorId }

const max_records = 8

pub type Permits {
  room: Int,                                 // for all the records
  sizes: Table<OperatorId, Size> = Table(),  // of the record of each operator who has a permit
}
  claim @sizes.size() <= 8

pub fn Permits.new(memory_limit: Int) -> Permits {
  Permits { room: budget.room_for_records(memory_limit) }
}

pub fn Permits.visit_tables(edit self, edit visitor: Visitor) { @sizes.visit(edit visitor) }

pub spec fn Permits.has(self, id: OperatorId) -> Bool { @sizes.has(id) }

// Lets an operator have a record, unless too many others have one.
pub fn Permits.allow_record(edit self, id: OperatorId) -> Bool {
  claim result == ((old self).has(id) or (old @sizes).size() < 8)
  claim @has(id) == result

  if not @sizes.has(id) and @sizes.size() >= max_records { return false }
  @sizes.put(id, 0)
  true
}

// Notes a record's new size. Returns false if it has to be dropped, because the records together
// could take the memory that live reports need.
pub fn Permits.resize_record(edit self, id: OperatorId, size: Size) -> Bool {
  @sizes.at_to_edit(id) = size
  size <= budget.small_record_size or @sizes.keys().sum(other => @sizes.at(other)) <= @room
}

pub fn Permits.end_record(edit self, id: OperatorId) {
  claim not @has(id)

  @sizes.remove(id)
}
