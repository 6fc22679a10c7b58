// An operator's record, from `mark` until it's ended or dropped. Only the operator's own task has
// it, under a permit from the hub.
import shared_state
import ./hub { Hub, OperatorId }
import ./record { Growth, Record }
import ./refusal { Refusal }
import ./report { Post }

pub type Recorder { id: OperatorId, status: Status = :unmarked }

type Status = unmarked | recording(Record) | outgrown

pub fn Recorder.new(id: OperatorId) -> Recorder { Recorder { id } }

// Gets the permit for a new record. Any earlier record is forgotten at once, since if that were
// outgrown before `start`, it would give the permit up.
pub fn Recorder.prepare(edit self) {
  if not shared_state.change(Hub, (state, _) => state.permits.allow_record(@id)) {
    fail Refusal.too_many_records
  }

  @status = :unmarked
}

pub fn Recorder.start(edit self, watched: Frozen<Set<Text>>) {
  @status = :recording(Record(watched))
}

pub fn Recorder.stop(edit self) { @end_as(:unmarked) }

fn Recorder.end_as(edit self, take status: Status) {
  @status = status
  shared_state.change(Hub, (state, _) => state.permits.end_record(@id))
}

pub fn Recorder.refuse_unless_recording(self) {
  match @status {
    :recording(_) => {}
    :unmarked => fail Refusal.no_record
    :outgrown => fail Refusal.record_outgrown
  }
}

pub fn Recorder.record(self) -> read Record? {
  if @status is :recording(record) { record } else { none }
}

// The slow half of adding posts, which another thread can do.
pub fn Recorder.growth(self, posts: [Frozen<Post>]) -> Growth? { @record()?.growth(posts) }

// Adds what `growth` gave, or drops the record if that's too much for it.
pub fn Recorder.grow(edit self, growth: Growth?) {
  :recording(record) = edit @status else return
  record.add(growth else return @end_as(:outgrown))
  if not shared_state.change(Hub, (state, _) => state.permits.resize_record(@id, record.size)) {
    @end_as(:outgrown)
  }
}
