import ../helpers { Sample, scripted }
import ../protocol
import ../simulation

fn ladder(scenario: Scenario, strategy: Strategy) -> Ladder {
  Ladder.of(simulation.simulate_strategy(scenario, strategy), scenario)
}

// Lists the pieces that time out, each as its number and the time in milliseconds.
fn timeouts(scenario: Scenario, strategy: Strategy) -> List<(Int, Int)> {
  ladder(scenario, strategy).happenings.filter_map(happening => {
    if happening.deed is :timed_out(number) { some((number, happening.at / 1000)) } else { none }
  })
}

test "pieces that go again behind another don't time out" {
  expect timeouts(scripted("1 2"), :resend_all) == [(1, 300)]
  expect timeouts(scripted("1 2"), :resend_missing) == [(1, 300), (2, 325)]
}

// Piece 1 is overdue at 190 ms, and confirmed at 200 ms. The next envelope can't leave until 500
// ms.
test "a piece times out even if it's confirmed before it can go again" {
  hasty = scripted("", timeout_ms: 190)
  scenario = Scenario { ..hasty, limits: protocol.Limits { ..hasty.limits, gap: 500_000 } }
  expect timeouts(scenario, :one_at_a_time)[0] == (1, 190)
  expect ladder(scenario, :one_at_a_time).captions.is_empty()
}

test "no two happenings tie, and each piece is delivered and confirmed once" (
  sample: Sample,
  strategy: Strategy,
) {
  shown = ladder(sample.scenario(), strategy).happenings
  for later in 1..shown.size {
    earlier = shown[later - 1]
    expect (earlier.at, earlier.deed.rank()) < (shown[later].at, shown[later].deed.rank())
  }

  var delivered = List<Int>(), confirmed = List<Int>()
  for happening in shown {
    if happening.deed is :envelope_arrived(_, outcome, pieces) {
      expect pieces.is_empty() == (outcome is not :delivered)
      delivered.extend(pieces)
    }

    if happening.deed is :receipt_arrived(_, pieces) { confirmed.extend(pieces) }
  }

  all = List.filled_by(sample.piece_count, at => at + 1)
  expect delivered == all and confirmed.sorted() == all
}

test "each repeat has its own caption, and nothing else has any" (
  sample: Sample,
  strategy: Strategy,
) {
  whole = ladder(sample.scenario(), strategy)
  var repeats = 0
  for happening in whole.happenings {
    if happening.deed is :left(Trip { parcel, .. })
        and parcel.kind is :envelope
        and parcel.copy_number > 1 {
      repeats += 1
      expect whole.caption_of(happening) is some(caption)
        and (caption.nth, caption.at, caption.number) == (repeats, happening.at, parcel.number)
    } else {
      expect whole.caption_of(happening) is none
    }
  }

  expect whole.captions.size == repeats
}
