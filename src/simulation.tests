import ./captions
import ./helpers { Sample, scripted }
import ./losses { Entry, Kind, Losses, Parcel }
import ./numbering { Bits }
import ./protocol { Limits }

// Lists the envelopes that leave, each as its number and the time in milliseconds.
fn departures(scenario: Scenario, strategy: Strategy) -> Text {
  var words = List<Text>()
  for event in simulate_strategy(scenario, strategy).events {
    if event.action is :sent(trip) and trip.parcel.kind is :envelope {
      words.push("{trip.parcel.number}@{event.at / 1000}")
    }
  }

  words.join(" ")
}

fn truths(scenario: Scenario, strategy: Strategy) -> List<Truth> {
  simulate_strategy(scenario, strategy).events.filter_map(event => {
    if event.action is :resent(resend) { some(resend.truth) } else { none }
  })
}

test "each strategy recovers from a lost envelope in its own way" {
  scenario = scripted("2")
  expect departures(scenario, :one_at_a_time) == "1@0 2@200 2@500 3@700 4@900"
  expect departures(scenario, :resend_all) == "1@0 2@25 3@50 4@200 2@325 3@350 4@375"
  expect departures(scenario, :resend_missing) == "1@0 2@25 3@50 4@200 2@325"
  expect truths(scenario, :resend_all) == [:envelope_lost, :envelope_discarded, :envelope_discarded]
}

test "a later receipt makes up for a lost one, but only if receipts are cumulative" {
  scenario = scripted("r1")
  expect departures(scenario, :resend_all) == "1@0 2@25 3@50 4@225"
  expect departures(scenario, :resend_missing) == "1@0 2@25 3@50 1@300 4@500"
  expect truths(scenario, :resend_missing) == [:receipt_lost]
}

test "a receipt that arrives right at the deadline is in time" {
  expect truths(scripted("", timeout_ms: 200), each(Strategy.all)).is_empty()
}

test "a timeout that's too short repeats pieces that are doing fine" {
  expect truths(scripted("", timeout_ms: 80), :one_at_a_time)[..2]
    == [:envelope_on_way, :receipt_on_way]
}

data Logged { at: Int, kind: Kind, number: Int, is_lost: Bool }

fn log_parcel(edit log: List<Logged>, losses: Losses, at: Int, kind: Kind, number: Int) {
  copy_number = log.count(each => each.kind == kind and each.number == number) + 1
  log.push(Logged { at, kind, number, is_lost: losses.drops(Parcel { kind, number, copy_number }) })
}

fn arrivals(log: [Logged], kind: Kind, left_at: Int) -> List<Int> {
  log
    .filter(each => each.kind == kind and each.at == left_at and not each.is_lost)
    .map(each => each.number)
}

// The three protocols, played one microsecond at a time. It uses nothing of the sender, the
// receiver or the link. Returns all that was sent.
fn model(scenario: Scenario, strategy: Strategy) -> List<Logged> {
  count = scenario.pieces.size
  window = if strategy is :one_at_a_time { 1 } else { scenario.limits.window }
  is_selective = strategy is :resend_missing
  var log = List<Logged>(), received = Set<Int>(), confirmed = Set<Int>()
  var timers = Map<Int, Int>(), free_at = 0, now = 0
  while confirmed.size < count or log.any(each => each.at + scenario.delay >= now) {
    for number in arrivals(log, :envelope, now - scenario.delay) {
      if is_selective or number == received.size + 1 { _ = received.add(number) }
      answer = if is_selective { number } else { received.size }
      log_parcel(edit log, scenario.losses, now, :receipt, answer)
    }

    for number in arrivals(log, :receipt, now - scenario.delay) {
      for covered in (if is_selective { number } else { 1 })..=number { _ = confirmed.add(covered) }
    }

    timers.retain((number, _) => not confirmed.has(number))
    if not is_selective and timers.any((_, deadline) => deadline == now) { timers.clear() }
    timers.retain((_, deadline) => deadline != now)

    open = List.filled_by(count, at => at + 1).filter(number => not confirmed.has(number))
    ready = open.filter(number => number < open[0] + window and not timers.has(number))
    if now >= free_at and ready.first() is some(number) {
      log_parcel(edit log, scenario.losses, now, :envelope, number)
      timers[number] = now + scenario.limits.timeout
      free_at = now + scenario.limits.gap
    }

    now += 1
  }

  log
}

fn log_of(run: Run) -> List<Logged> {
  run.events.filter_map(event => {
    :sent(trip) = event.action else return none
    parcel = trip.parcel
    some(Logged { at: event.at, kind: parcel.kind, number: parcel.number, is_lost: trip.is_lost })
  })
}

test "a run sends just what a plain model does" (sample: Sample, strategy: Strategy) {
  scenario = sample.scenario()
  expect log_of(simulate_strategy(scenario, strategy)) == model(scenario, strategy)
}

test "a run is given up just if the model has more repeats than the limit" (
  sample: Sample,
  strategy: Strategy,
) {
  scenario = sample.scenario()
  repeats = model(scenario, strategy).count(each => each.kind is :envelope) - sample.piece_count
  expect simulate_strategy(scenario, strategy, repeats) == simulate_strategy(scenario, strategy)
  if repeats > 0 {
    expect simulate_strategy(scenario, strategy, repeats - 1) fails TooManyRepeats { strategy }
  }
}

test "leaving a strategy out changes nothing for the others" (
  sample: Sample,
  chosen: List<Strategy>,
) {
  expect simulate_all(sample.scenario(), chosen)
    == simulate_all(sample.scenario()).filter(run => chosen.has(run.strategy))
}

test "the recorded events keep the rules" (sample: Sample, strategy: Strategy) {
  scenario = sample.scenario()
  run = simulate_strategy(scenario, strategy)
  window = if strategy is :one_at_a_time { 1 } else { sample.window }
  var unconfirmed = Set<Int>(), delivered = 0
  for event in run.events {
    if event.action is :sent(trip) and trip.parcel.kind is :envelope {
      _ = unconfirmed.add(trip.parcel.number)
      expect unconfirmed.size <= window
    }

    if event.action is :confirmed(number) {
      expect unconfirmed.has(number)
      unconfirmed.retain(each => each != number)
      receipts = arrivals(log_of(run), :receipt, event.at - scenario.delay)
      expect receipts.any(
        each => each == number or (each > number and strategy is not :resend_missing)
      )
    }

    if event.action is :delivered(number) {
      delivered += 1
      expect number == delivered
    }
  }

  expect delivered == sample.piece_count and unconfirmed.is_empty()
}

// All that one end does before a time, without what it can't know: the fate of what it sends.
fn conduct(run: Run, end: Kind, before: Micros) -> List<Text> {
  run.events.filter(event => event.at < before).filter_map(event => {
    deed: (Kind, Text) = match event.action {
      :sent(trip) => (trip.parcel.kind, "{trip.parcel}")
      :resent(resend) => (:envelope, "{resend.overdue} is overdue")
      :confirmed(_) | :fell_due(_) | :window_moved(_) => (:envelope, "{event.action}")
      :arrived(_, _) | :delivered(_) => (:receipt, "{event.action}")
    }

    if deed.0 == end { some("{event.at} {deed.1}") } else { none }
  })
}

test "one more loss changes nothing at either end until news of it could have got there" (
  sample: Sample,
  strategy: Strategy,
  pick: u8,
) {
  scenario = sample.scenario()
  run = simulate_strategy(scenario, strategy)
  trips = run.events.filter_map(event => {
    if event.action is :sent(trip) { some((event.at, trip)) } else { none }
  })

  (left_at, victim) = trips[Int(pick) % trips.size]
  script = trips.filter(((_, trip)) => trip.is_lost or trip == victim).map(((_, trip)) => {
    Parcel { kind, number, copy_number } = trip.parcel
    Entry { kind, number, first: copy_number, last: copy_number }
  })

  other = simulate_strategy(Scenario { ..scenario, losses: :scripted(script) }, strategy)
  for end in Kind.all {
    crossings = if end == victim.parcel.kind { 2 } else { 1 }
    news_at = left_at + crossings * scenario.delay
    expect conduct(run, end, news_at) == conduct(other, end, news_at)
  }
}

test "the facts behind each caption agree with what crossed the link" (
  sample: Sample,
  strategy: Strategy,
) {
  run = simulate_strategy(sample.scenario(), strategy)
  log = log_of(run)
  for caption in captions.for_run(run, sample.scenario()) {
    knowledge = caption.knowledge
    event = run.events[knowledge.confirmed.events_seen]
    landed_if_left_by = event.at - sample.delay

    // When the receipts for each piece left, of those that get through.
    receipts = List.filled_by(sample.piece_count + 1, number => {
      log
        .filter(each => each.kind is :receipt and not each.is_lost and number >= 1)
        .filter(
          each => each.number == number
            or (each.number > number and strategy is not :resend_missing)
        )
        .map(each => each.at)
    })

    for number in 1..=sample.piece_count {
      is_named = number <= knowledge.confirmed.through or knowledge.confirmed.beyond().has(number)
      expect is_named == receipts[number].any(at => at <= landed_if_left_by)
    }

    // A copy of the overdue piece went a whole timeout without a receipt.
    earlier = log.filter(each => each.kind is :envelope and each.at < event.at)
    expect earlier.any(each => {
      deadline = each.at + sample.timeout
      each.number == knowledge.overdue
        and deadline <= event.at
        and receipts[each.number].all(at => at + sample.delay > deadline)
    })

    copies = earlier.filter(each => each.number == caption.number)
    last = copies[copies.size - 1]
    was_kept = run.events.any(other => {
      other.at <= event.at
        and other.action is :arrived(number, :delivered | :held)
        and number == caption.number
    })

    expected: Truth = if was_kept {
      if receipts[caption.number].any(at => at <= event.at) {
        :receipt_on_way
      } else {
        :receipt_lost
      }
    } else if copies.any(each => not each.is_lost and each.at > landed_if_left_by) {
      :envelope_on_way
    } else if last.is_lost {
      :envelope_lost
    } else {
      :envelope_discarded
    }

    expect caption.truth == expected
  }
}

type FewBits = Int where 1 <= it <= 3
type PieceCount = Int where 1 <= it <= 20

fn with_bits(scenario: Scenario, bits: Bits) -> Scenario {
  Scenario { ..scenario, limits: Limits { ..scenario.limits, numbering: :wrapping(bits) } }
}

test "short numbers change nothing that happens, up to the widest window that they allow" (
  sample: Sample,
  strategy: Strategy,
  bits: FewBits,
  piece_count: PieceCount,
) {
  var scenario = Scenario {
    ..sample.scenario(),
    pieces: List.filled_by(piece_count, at => "p{at}"),
  }

  while not with_bits(scenario, bits).has_enough_stamps(strategy) { scenario.limits.window -= 1 }
  expect simulate_strategy(with_bits(scenario, bits), strategy)
    == simulate_strategy(scenario, strategy)
}

// The pieces that the parcels of one kind are about, in the order that they arrive, if the first
// copy of each of these envelopes and receipts is lost.
fn heard(
  scenario: Scenario,
  strategy: Strategy,
  kind: Kind,
  envelopes: [Int],
  receipts: [Int],
) -> List<Int> {
  script = envelopes.map(number => Entry { kind: :envelope, number, first: 1, last: 1 })
    + receipts.map(number => Entry { kind: :receipt, number, first: 1, last: 1 })

  log_of(simulate_strategy(Scenario { ..scenario, losses: :scripted(script) }, strategy))
    .filter(each => each.kind == kind and not each.is_lost)
    .map(each => each.number)
}

fn span(first: Int, last: Int) -> List<Int> {
  List.filled_by(max(last - first + 1, 0), at => first + at)
}

test "stamps are only too few if two scripts could show an end the same ones for different pieces" {
  (strategy, bits, window, count) = (each(Strategy.all), each(1..=3), each(1..=10), each(1..=10))
  scenario = Scenario {
    pieces: List.filled(count, "a"),
    delay: 100,
    limits: Limits { window, timeout: 1000, gap: 1 },
    losses: :scripted([]),
  }

  if with_bits(scenario, bits).has_enough_stamps(strategy) { return }

  // The two scripts agree until an end's parcel at `fork`.
  round = 1 << bits
  fork = if strategy is :resend_missing { min(window, round) } else { 0 }
  (one, other) = if strategy is :resend_missing {
    (
      heard(scenario, strategy, :envelope, span(round + 1, count), [1]),
      heard(scenario, strategy, :envelope, span(fork + 1, round), []),
    )
  } else {
    (
      heard(scenario, strategy, :receipt, span(1, round - 1), []),
      heard(scenario, strategy, :receipt, [], span(1, round - 1)),
    )
  }

  expect one[..fork] == other[..fork] and other[fork] == one[fork] + round
}
