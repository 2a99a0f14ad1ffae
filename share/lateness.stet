// Whether a catch reached the server after fishing ended. One that an earlier release saved has no
// time, so it isn't called late.
pub fn is_late(logged_at: Moment?, ends: Moment) -> Bool { logged_at is some(at) and at > ends }

test "the derby's last moment isn't late, and the next is" {
  ends = Moment.epoch() + 14h
  expect not is_late(ends, ends) and is_late(ends + 1ms, ends) and not is_late(none, ends)
}
