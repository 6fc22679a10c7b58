test "records share a sixteenth of the memory, but one of up to 4 MiB is always kept" {
  var permits = Permits(memory_limit: 1 << 30)
  (ann, bob, cy) = (OperatorId(1), OperatorId(2), OperatorId(3))
  expect [ann, bob, cy].all(id => permits.allow_record(id))
  expect permits.resize_record(ann, 48 << 20) and permits.resize_record(bob, 16 << 20)
  expect permits.resize_record(cy, 4 << 20) and not permits.resize_record(cy, (4 << 20) + 1)
  permits.end_record(cy)
  expect not permits.resize_record(bob, (16 << 20) + 1)
  expect permits.allow_record(ann) and permits.resize_record(bob, 48 << 20)
}
