fn new_sender(strategy: Strategy) -> Sender {
  Sender(strategy, Limits { window: 3, timeout: 100, gap: 10 }, ["a", "b", "c", "d", "e"])
}

// Lets the sender send for 50 microseconds, and returns the numbers that left.
fn Sender.burst(edit self, start: Micros) -> List<Int> {
  var numbers = List<Int>()
  for now in start..start + 50 {
    if @send(now) is some(departure) { numbers.push(departure.number) }
  }

  numbers
}

test "one piece at a time waits for each receipt, whatever the window" {
  var sender = new_sender(:one_at_a_time)
  expect sender.burst(0) == [1]
  expect sender.hear(Receipt { stamp: 1 }) == [1]
  expect sender.burst(50) == [2]
}

test "envelopes leave a gap apart, until the window is full" {
  var sender = new_sender(each(Strategy.resend_all, Strategy.resend_missing))
  expect sender.send(0) is not none
  expect sender.send(9) is none
  expect sender.next_wake() == 10
  expect sender.burst(10) == [2, 3]
  expect sender.next_wake() == 100
}

test "resending everything goes back to the overdue piece" {
  var sender = new_sender(:resend_all)
  _ = sender.burst(0)
  expect sender.hear(Receipt { stamp: 0 }).is_empty()
  expect sender.check_timers(99).is_empty()
  expect sender.check_timers(100) == [1, 2, 3]
  expect sender.send(100)?.number == 1

  // A late receipt spares piece 2 its repeat.
  expect sender.hear(Receipt { stamp: 2 }) == [1, 2]
  expect sender.send(110)
    == Departure { number: 3, envelope: Envelope { stamp: 3, text: "c" }, overdue: 1 }

  expect sender.confirmed_through == 2 and sender.slots.size == 3
}

test "resending what is missing repeats one piece, and its window waits for that piece" {
  var sender = new_sender(:resend_missing)
  _ = sender.burst(0)
  expect sender.hear(Receipt { stamp: 3 }) == [3]
  expect sender.hear(Receipt { stamp: 3 }).is_empty()
  expect sender.burst(50).is_empty()
  expect sender.check_timers(100) == [1]
  expect sender.send(100)?.overdue == 1
  expect sender.confirmed_through == 0 and sender.slots.size == 3

  expect sender.hear(Receipt { stamp: 2 }) == [2]
  expect sender.hear(Receipt { stamp: 1 }) == [1]
  expect sender.burst(110) == [4, 5]
  expect not sender.is_done()
}

test "with one bit, a receipt for the piece before confirms nothing" {
  limits = Limits { window: 3, timeout: 100, gap: 10, numbering: :wrapping(1) }
  var sender = Sender(:one_at_a_time, limits, ["a", "b", "c"])
  for (number, stamp) in [(1, 0), (2, 1), (3, 0)] {
    expect sender.send(10 * number)?.envelope.stamp == stamp
    expect sender.hear(Receipt { stamp: 1 - stamp }).is_empty()
    expect sender.hear(Receipt { stamp }) == [number]
  }
}
