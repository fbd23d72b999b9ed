// Runs one strategy to its end, and records what happened. Only this module sees both ends and the
// link, and all that it passes from one end to the other goes through the link.
import ./alone
import ./events { Resend, Run, Truth, count_repeats }
import ./history { History }
import ./link { Link, count_copies, latest }
import ./onlooker { Terms, add_up, is_faithful, was_answered, was_heard_of, went_unanswered }
import ./protocol { Envelope, Micros, Receipt, Strategy, is_genuine }
import ./receiver { Receiver, reads_envelope }
import ./scenario { Scenario }
import ./sender { Sender, reads_receipt }

type World {
  sender: Sender,
  receiver: Receiver,
  envelopes: Link<Envelope>,
  receipts: Link<Receipt>,
  history: History,
}
  claim @receiver.original == @sender.pieces and @receiver.strategy == @sender.strategy
  claim every flight in @envelopes.in_flight {
    is_genuine(flight.cargo, flight.number, @sender.pieces)
  }
  claim every flight in @receipts.in_flight { is_honest(flight.number, @receiver) }
  // The sender never believes that a piece has arrived when it hasn't.
  claim every at, slot in @sender.slots {
    if slot is :confirmed { @receiver.has(at + 1) }
  }

  // All the parts work under the same terms.
  claim @history.terms.strategy == @sender.strategy
  claim @history.terms.scenario.limits == @sender.limits
    and @history.terms.scenario.pieces == @sender.pieces
  claim @envelopes.is_set_up(
    :envelope, @history.terms.scenario.delay, @history.terms.scenario.losses,
  )
  claim @receipts.is_set_up(:receipt, @history.terms.scenario.delay, @history.terms.scenario.losses)
  claim @receiver.limits == @sender.limits
  claim @sender.limits.has_enough_stamps(@sender.strategy, @sender.pieces.size)

  // Each parcel carries the stamp of the piece that it's about.
  claim every flight in @envelopes.in_flight {
    flight.cargo.stamp == @sender.limits.numbering.stamp(flight.number)
  }
  claim every flight in @receipts.in_flight {
    flight.cargo.stamp == @sender.limits.numbering.stamp(flight.number)
  }

  // That piece has been sent, unless it's the 0 of "got none".
  claim every flight in @envelopes.in_flight { flight.number <= @sender.slots.size }
  claim every flight in @receipts.in_flight {
    flight.number <= @sender.slots.size
      and (flight.number >= 1 or not @sender.strategy.is_selective())
  }

  // No parcel is far behind those ahead of it, or behind the end that it's going to. That's why a
  // stamp is enough.
  claim @envelopes.lags_at_most(@history.terms.window() - 1)
  claim every flight in @envelopes.in_flight {
    every number: Int {
      if @receiver.has(number) { number < flight.number + @history.terms.window() }
    }
  }

  claim @receipts.lags_at_most(receipt_lag(@history.terms))
  claim every flight in @receipts.in_flight {
    every number: Int {
      if @sender.has_confirmed(number) { number <= flight.number + receipt_lag(@history.terms) }
    }
  }

  // The recorded events add up to the state of the link and of both ends.
  claim @history.past.envelopes == @envelopes.past and @history.past.receipts == @receipts.past
  claim @history.past.delivered == @receiver.delivered.size
  claim every number: Int {
    @history.past.kept.has(number) == (number >= 1 and @receiver.has(number))
  }
  claim every number: Int {
    @history.past.confirmed.has(number) == @sender.has_confirmed(number)
  }
  claim every number: Int { @history.past.due.has(number) == @sender.has_due(number) }
  claim @history.past.window_start == @sender.confirmed_through + 1

  // A piece has a slot once it has left, and its timer runs from when it last did.
  claim every number: Int {
    (latest(@envelopes.past, number) is not none) == (1 <= number <= @sender.slots.size)
  }
  claim every at, slot in @sender.slots {
    if slot is :waiting(deadline) {
      latest(@envelopes.past, at + 1)?.left_at == deadline - @sender.limits.timeout
    }
  }

  // No explanation is left waiting for its envelope.
  claim @history.past.explained is none

  // Each piece that the receiver has was sent, and was answered.
  claim every number: Int {
    if @history.past.kept.has(number) {
      number <= @sender.slots.size and was_answered(@receipts.past, number, @history.terms)
    }
  }

  // No envelope that has arrived has been overlooked.
  claim every envelope in @envelopes.past {
    if not envelope.trip.is_lost
        and not envelope.is_on_way(@envelopes.emptied_at, @envelopes.delay) {
      @history.past.kept.has(envelope.number())
        or @history.past.threw_away(envelope, @envelopes.delay)
    }
  }

  // The sender counts a piece as confirmed just if a receipt for it has got there.
  claim every number: Int {
    @sender.has_confirmed(number)
      == was_heard_of(@receipts.past, number, @receipts.emptied_at, @history.terms)
  }

  // A piece that's due names one that really did time out.
  claim every slot in @sender.slots {
    if slot is :due(overdue) {
      went_unanswered(
        @envelopes.past, @receipts.past, overdue, @receipts.emptied_at, @history.terms,
      )
    }
  }

// The next parcel to reach each end won't be mistaken for another.
proof fn stamps_are_understood(world: World) {
  claim if world.envelopes.in_flight.first() is some(flight) {
    taken_for = world.receiver.identify(flight.cargo)
    next = world.receiver.delivered.size + 1
    taken_for == flight.number
      or (not world.receiver.strategy.is_selective()
        and flight.number != next
        and taken_for != next)
  }

  claim if world.receipts.in_flight.first() is some(flight) {
    world.sender.identify(flight.cargo) == flight.number
  }

  if world.envelopes.in_flight.first() is some(flight) {
    spec done = world.receiver.delivered.size
    prove world.receiver.has(done) and not world.receiver.has(done + 1)
    reads_envelope(world.receiver, flight.cargo, flight.number)
  }

  if world.receipts.in_flight.first() is some(flight) {
    spec done = world.sender.confirmed_through
    prove done == 0 or world.sender.has_confirmed(done)
    reads_receipt(world.sender, flight.cargo, flight.number)
  }
}

// A selective receipt lags as its envelope did. The other kind never goes back.
spec fn receipt_lag(terms: Terms) -> Int {
  if terms.strategy.is_selective() { terms.window() - 1 } else { 0 }
}

spec fn is_honest(named: Int, receiver: Receiver) -> Bool {
  every number: Int {
    if receiver.strategy.covers(named, number) { receiver.has(number) }
  }
}

// A script or a hasty timer can ask for more repeats than any memory holds. This is room for a
// message of eight pieces at a loss of 99%, which takes about 80,000.
pub const max_repeats = 250_000

pub data TooManyRepeats { strategy: Strategy }

pub fn simulate_all(scenario: Scenario, chosen: [Strategy] = Strategy.all) -> List<Run> {
  proved require every strategy in chosen { scenario.has_enough_stamps(strategy) }

  // Each chosen strategy is run once, in the usual order, and all under the same delay, limits and
  // losses.
  spec usual_order = [Strategy.one_at_a_time, Strategy.resend_all, Strategy.resend_missing]
  claim if succeeds {
    result.map(run => run.strategy) == usual_order.filter(strategy => chosen.has(strategy))
  }

  claim if succeeds {
    every run in result {
      is_faithful(run.events, Terms { scenario, strategy: run.strategy })
    }
  }

  // What happens to one doesn't depend on which others are chosen.
  claim if succeeds {
    every run in result { run == simulate_strategy(scenario, run.strategy) }
  }

  // One that's left out is never run, so it can't get a lesson refused.
  claim before simulate_strategy(_, strategy, _) { chosen.has(strategy) }

  Strategy.all
    .filter(strategy => chosen.has(strategy))
    .map(strategy => simulate_strategy(scenario, strategy))
}

pub fn simulate_strategy(
  scenario: Scenario,
  strategy: Strategy,
  repeat_limit: Size = max_repeats,
) -> Run {
  proved require scenario.has_enough_stamps(strategy)

  // A run that ends has delivered the whole message.
  claim if succeeds {
    result.delivered == scenario.pieces and result.strategy == strategy
  }

  // Its events keep the rules, and they too end with every piece delivered and confirmed.
  claim if succeeds { is_faithful(result.events, Terms { scenario, strategy }) }
  claim if succeeds { add_up(result.events).explained is none }
  claim if succeeds { add_up(result.events).delivered == scenario.pieces.size }
  claim if succeeds {
    every number in 1..=scenario.pieces.size { add_up(result.events).confirmed.has(number) }
  }

  // No run is longer than the limit allows.
  claim if succeeds { count_repeats(result.events) <= repeat_limit }

  var world = World {
    sender: Sender(strategy, scenario.limits, scenario.pieces),
    receiver: Receiver(strategy, scenario.limits, proof_only(scenario.pieces)),
    envelopes: Link.new<Envelope>(:envelope, scenario.delay, scenario.losses),
    receipts: Link.new<Receipt>(:receipt, scenario.delay, scenario.losses),
    history: History(proof_only(Terms { scenario, strategy })),
  }

  var now = 0
  loop {
    // The clock jumps from one instant to the next, and never past anything that was due.
    invariant world.can_wait_until(now)

    // Nor does one that never ends go on piling up repeats.
    invariant count_repeats(world.history.events) <= repeat_limit

    world.step(now)
    if world.history.repeats > repeat_limit { fail TooManyRepeats { strategy } }
    if world.is_over() { break }
    now = world.next_time() else panic("an unconfirmed piece has a timer, or is about to be sent")
  }

  // If a piece were missing, the first such would be confirmed but neither delivered nor held.
  spec next = world.receiver.delivered.size
  prove if next < scenario.pieces.size { world.sender.slots[next] is :confirmed }
  Run { strategy, events: world.history.events, delivered: world.receiver.delivered }
}

// Whether the clock can go on to this time without skipping an arrival or a deadline.
spec fn World.can_wait_until(self, now: Int) -> Bool {
  @envelopes.can_wait_until(now)
    and @envelopes.is_free_at(now)
    and @receipts.can_wait_until(now)
    and @receipts.is_free_at(now)
    and @sender.is_patient_at(now - 1)
    and @history.past.now <= now
}

// Whether all that was due by this time has happened, and nothing later.
spec fn World.is_settled_at(self, now: Int) -> Bool {
  @envelopes.emptied_at == now
    and @envelopes.is_free_at(now + 1)
    and @receipts.emptied_at == now
    and @receipts.is_free_at(now + 1)
    and @sender.is_idle_at(now)
    and @history.past.now <= now
}

// Arrivals come before timers, so a receipt that arrives right at the deadline is in time. At most
// one parcel arrives at each end, since no two leave one at the same instant.
fn World.step(edit self, now: Micros) {
  proved require @can_wait_until(now)
  claim @is_settled_at(now)
  claim @history.terms == old @history.terms and @history.past.now <= now

  // The receiver changes, and answers, only by an envelope that has just arrived.
  spec far = alone.receiver_turn(old @receiver, (old @envelopes).arriving_at(now))
  claim identical(@receiver, far.end) and @receipts.has_taken(far.sends, old @receipts.past)

  // The sender changes, and sends, only by its own clock and a receipt that has just arrived.
  spec near = alone.sender_turn(old @sender, now, (old @receipts).arriving_at(now))
  claim identical(@sender, near.end) and @envelopes.has_taken(near.sends, old @envelopes.past)

  // Nor does the sender learn anything from being woken because of an arrival at the far end.
  claim if (old @sender).is_idle_at(now) and (old @receipts).arriving_at(now) is none {
    identical(@sender, old @sender) and @envelopes.past == old @envelopes.past
  }

  proof stamps_are_understood(self)
  @pass_envelope(now)
  @pass_receipt(now)
  @check_timers(now)
  @let_sender_send(now)
}

fn World.pass_envelope(edit self, now: Micros) {
  proved require @history.past.now <= now
  proved require @envelopes.can_wait_until(now) and @receipts.is_free_at(now)
  proved require @receipts.can_wait_until(now)
  claim @envelopes.emptied_at == now and @envelopes.past == old @envelopes.past
  claim @receipts.can_wait_until(now) and @receipts.is_free_at(now + 1)
  claim @history.terms == old @history.terms and @history.past.now <= now

  // What happens at the far end tells the sender nothing.
  claim identical(@sender, old @sender)
  claim @receipts.arriving_at(now) == (old @receipts).arriving_at(now)

  proof stamps_are_understood(self)
  flight = @envelopes.take_arrived(now) else return
  had = @receiver.delivered.size

  // The receipts ahead name pieces that are here.
  prove every ahead in @receipts.in_flight { @receiver.has(ahead.number) }

  // So cumulative ones name no more than the text has.
  prove if not @receiver.strategy.is_selective() {
    every ahead in @receipts.in_flight { ahead.number <= had }
  }

  // The record goes by the true piece, while the receiver only gets the envelope.
  outcome = @receiver.outcome_for(flight.number)
  answer = @receiver.receive(flight.cargo)

  // The receipt names a piece that was sent, and isn't far behind the receipts ahead of it.
  prove @receiver.has(answer.named)
  prove answer.named <= @sender.slots.size
  prove every ahead in @receipts.in_flight {
    ahead.number <= answer.named + receipt_lag(@history.terms)
  }

  @history.add(now, :arrived(flight.number, outcome))
  @history.add_deliveries(now, had, @receiver.delivered.size)
  @history.add(now, :sent(@receipts.put(now, answer.named, answer.receipt)))
}

fn World.pass_receipt(edit self, now: Micros) {
  proved require @history.past.now <= now
  proved require @receipts.can_wait_until(now)
  claim @receipts.emptied_at == now and @receipts.past == old @receipts.past
  claim @history.terms == old @history.terms and @history.past.now <= now

  proof stamps_are_understood(self)
  flight = @receipts.take_arrived(now) else return
  had = @sender.confirmed_through
  @history.add_confirmations(now, @sender.hear(flight.cargo))
  if @sender.confirmed_through > had {
    @history.add(now, :window_moved(@sender.confirmed_through + 1))
  }
}

fn World.check_timers(edit self, now: Micros) {
  proved require @history.past.now <= now and @sender.is_patient_at(now - 1)
  proved require @receipts.emptied_at == now
  claim @history.terms == old @history.terms and @history.past.now <= now
  claim @sender.is_patient_at(now)

  @history.add_timeouts(now, @sender.check_timers(now))
}

fn World.let_sender_send(edit self, now: Micros) {
  proved require @history.past.now <= now
  proved require @envelopes.is_free_at(now) and @sender.is_patient_at(now)
  proved require @envelopes.emptied_at == now and @receipts.emptied_at == now
  claim @envelopes.emptied_at == old @envelopes.emptied_at and @envelopes.is_free_at(now + 1)
  claim @sender.is_idle_at(now)
  claim @history.terms == old @history.terms and @history.past.now <= now

  departure = @sender.send(now) else return
  number = departure.number

  // Just the repeats are explained.
  prove (departure.overdue is none) == (latest(@envelopes.past, number) is none)
  prove (departure.overdue is none) == (count_copies(@envelopes.past, number) == 0)
  if departure.overdue is some(overdue) {
    truth = truth_about(number, @receiver, @envelopes, @receipts)
    @history.add(now, :resent(Resend { number, overdue, truth }))
  }

  @history.add(now, :sent(@envelopes.put(now, number, departure.envelope)))
}

fn truth_about(
  number: Int,
  receiver: Receiver,
  envelopes: Link<Envelope>,
  receipts: Link<Receipt>,
) -> Truth {
  if receiver.has(number) {
    is_coming = receipts.in_flight.any(flight => receiver.strategy.covers(flight.number, number))
    return if is_coming { :receipt_on_way } else { :receipt_lost }
  }

  if envelopes.in_flight.any(flight => flight.number == number) { return :envelope_on_way }
  trip = envelopes.latest_trip(number) else panic("a piece that's resent has been sent")
  if trip.is_lost { :envelope_lost } else { :envelope_discarded }
}

// Needless repeats may still be on the link when the sender is done, and they're played out too.
fn World.is_over(self) -> Bool {
  @sender.is_done() and @envelopes.in_flight.is_empty() and @receipts.in_flight.is_empty()
}

fn World.next_time(self) -> Micros? {
  claim every now: Int {
    if @is_settled_at(now) and result is some(next) { next > now and @can_wait_until(next) }
  }

  [@sender.next_wake(), @envelopes.next_arrival(), @receipts.next_arrival()]
    .filter_map(t => t)
    .min()
}
