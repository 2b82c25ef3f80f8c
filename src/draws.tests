fn check_draws(tags: [Tag], bound: u16, copy_number: Int) {
  var drawn = Draws.new()
  drawn.start(1, tags)
  drawn.prepare(1)
  drawn.prepare(copy_number + 1)
  for sender, tag in tags {
    bits = scatter.draw(scatter.first_state(tag, scatter.frame_key(1)), copy_number)
    lanes = drawn.below(sender / lane_count, copy_number, [bound; lane_count])
    expect lanes[sender % lane_count] == bits.mul_high(bound)
  }
}

test "a draw is scaled as if all its bits were kept" (
  tags: List<Tag>,
  bound: u16,
  copy_number: u8,
) {
  check_draws(tags, bound, copy_number % 16)
}

test "that holds when the top half alone would give a smaller number" {
  (tag, bound) = (Tag(29_856), u16(65_001))
  bits = scatter.draw(scatter.first_state(tag, scatter.frame_key(1)), 0)
  expect bits.mul_high(bound) == (((bits >> 32) * bound) >> 32) + 1
  check_draws([tag], bound, 0)
}
