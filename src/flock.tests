import sim
import tasks

fn is_refused(flock: Flock, tag: Tag) -> Bool {
  tasks.isolated(() => {
    var audited = copy flock
    audited.acknowledge(tag)
  }) catch _ {
    return true
  }

  false
}

test "a sheep waits until it's heard" (seed: u64) {
  var flock = Flock.draw(3, seed, 0)
  [first, second, third] = flock.waiting() else panic("there are three sheep")
  expect second == first + 1 and third == first + 2

  flock.acknowledge(second)
  expect flock.waiting() == [first, third]
  expect flock.heard_count == 1 and flock.missed_count() == 2
}

test "a sheep that's absent or already counted stops the run" {
  sim.allow_panics(1)
  var flock = Flock.draw(3, 1, 0)
  first = flock.first_tag
  flock.acknowledge(first + 1)
  expect is_refused(flock, each(first - 1, first + 1, first + 3))
  expect not is_refused(flock, first + 2)
}

test "each seed and each stampede has its own flock" {
  expect Flock.draw(5, 1, 0).waiting() == Flock.draw(5, 1, 0).waiting()
  expect Flock.draw(5, 1, 0).waiting() != Flock.draw(5, 1, 1).waiting()
  expect Flock.draw(5, 1, 0).waiting() != Flock.draw(5, 2, 0).waiting()
}
