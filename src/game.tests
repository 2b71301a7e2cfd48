test "a day ends on schedule, unless the last ended early or over half a day late" {
  due = Moment.epoch() + 100h
  expect next_deadline(some(due), 24h, due) == due + 24h
  expect next_deadline(some(due), 24h, due + 12h) == due + 24h
  expect next_deadline(some(due), 24h, due + 12h + 1ms) == due + 36h + 1ms
  expect next_deadline(some(due), 24h, due + 23h) == due + 47h
  expect next_deadline(some(due), 24h, due + 24h) == due + 48h
  expect next_deadline(some(due), 24h, due + 90h) == due + 114h
  expect next_deadline(some(due), 24h, due - 5h) == due + 19h
  expect next_deadline(none, 24h, due) == due + 24h
}
