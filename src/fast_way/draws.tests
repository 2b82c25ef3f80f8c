import ../channel { Tag }
import ./crowd { Crowd, Offset }

fn check_draws(senders: Crowd, bound: u16, copy_number: Int) {
  var drawn = Draws.with_room(0, 0)
  drawn.start(1, senders)
  drawn.prepare(1)
  drawn.prepare(copy_number + 1)
  for sender, offset in senders.offsets {
    tag = crowd.tag_at(senders.origin, offset)
    bits = scatter.draw(scatter.first_state(tag, scatter.frame_key(1)), copy_number)
    lanes = drawn.below(sender / lane_count, copy_number, [bound; lane_count])
    expect lanes[sender % lane_count] == bits.mul_high(bound)
  }
}

test "a draw is scaled as if all its bits were kept" (
  origin: Tag,
  offsets: List<Offset>,
  bound: u16,
  copy_number: u8,
) {
  check_draws(Crowd { origin, offsets }, bound, copy_number % 16)
}

test "a draw is scaled exactly when its top half alone would give a smaller number" {
  (tag, bound) = (Tag(29_856), u16(65_001))
  bits = scatter.draw(scatter.first_state(tag, scatter.frame_key(1)), 0)
  expect bits.mul_high(bound) == (((bits >> 32) * bound) >> 32) + 1
  check_draws(Crowd { origin: tag, offsets: [0] }, bound, 0)
}
