// Runs one strategy to its end, and records what happened. Only this module sees both ends and the
// link, and all that it passes from one end to the other goes through the link.
import ./alone
import ./link { Link, Trip }
import ./losses { Losses }
import ./protocol { Envelope, Interval, Limits, Micros, Receipt, Strategy, is_genuine }
import ./receiver { Outcome, Receiver }
import ./sender { Knowledge, Sender }

pub data Scenario { pieces: List<Text>, delay: Interval, limits: Limits, losses: Losses }

// What had really become of a piece when it was sent again. The sender can't tell these apart.
pub type Truth =
  | envelope_lost
  | envelope_on_way
  | envelope_discarded
  | receipt_lost
  | receipt_on_way

pub data Resend { number: Int, knowledge: Knowledge, truth: Truth }

// Whether it goes again because an earlier piece's timer ran out, and not its own.
pub fn Resend.follows_another(self) -> Bool { @knowledge.overdue != @number }

// A bare Int here is a piece's number.
pub type Action =
  | sent(Trip)      // An envelope or a receipt left.
  | resent(Resend)  // This explains the envelope that's sent next.
  | arrived(Int, Outcome)
  | delivered(Int)
  | confirmed(Int)
  | fell_due(Int)
  | window_moved(first: Int)

pub data Event { at: Micros, action: Action }

// The events are in order of time.
pub data Run { strategy: Strategy, events: List<Event>, delivered: List<Text> }

type World {
  sender: Sender,
  receiver: Receiver,
  envelopes: Link<Envelope>,
  receipts: Link<Receipt>,
}
  claim @receiver.original == @sender.pieces and @receiver.strategy == @sender.strategy
  claim every flight in @envelopes.in_flight { is_genuine(flight.cargo, @sender.pieces) }
  claim every flight in @receipts.in_flight { is_honest(flight.cargo, @receiver) }
  // The sender never believes that a piece has arrived when it hasn't.
  claim every at, slot in @sender.slots {
    if slot is :confirmed { @receiver.has(at + 1) }
  }

spec fn is_honest(receipt: Receipt, receiver: Receiver) -> Bool {
  every number: Int {
    if receipt.covers(number, receiver.strategy) { receiver.has(number) }
  }
}

pub fn simulate_all(scenario: Scenario) -> List<Run> {
  Strategy.all.map(strategy => simulate_strategy(scenario, strategy))
}

pub fn simulate_strategy(scenario: Scenario, strategy: Strategy) -> Run {
  // A run that ends has delivered the whole message.
  claim result.delivered == scenario.pieces

  var world = World {
    sender: Sender(strategy, scenario.limits, scenario.pieces),
    receiver: Receiver(strategy, proof_only(scenario.pieces)),
    envelopes: Link.new<Envelope>(:envelope, scenario.delay, scenario.losses),
    receipts: Link.new<Receipt>(:receipt, scenario.delay, scenario.losses),
  }

  var events = List<Event>(), now = 0
  loop {
    invariant world.sender.pieces == scenario.pieces
    invariant world.can_wait_until(now)

    for action in take world.step(now) { events.push(Event { at: now, action }) }
    if world.is_over() { break }
    now = world.next_time() else panic("an unconfirmed piece has a timer, or is about to be sent")
  }

  // If a piece were missing, the first such would be confirmed but neither delivered nor held.
  spec next = world.receiver.delivered.size
  prove if next < scenario.pieces.size { world.sender.slots[next] is :confirmed }
  Run { strategy, events, delivered: world.receiver.delivered }
}

// Whether the clock can go on to this time without skipping an arrival or a deadline.
spec fn World.can_wait_until(self, now: Int) -> Bool {
  @envelopes.can_wait_until(now)
    and @envelopes.is_free_at(now)
    and @receipts.can_wait_until(now)
    and @receipts.is_free_at(now)
    and @sender.is_patient_at(now - 1)
}

// Whether all that was due by this time has happened, and nothing later.
spec fn World.is_settled_at(self, now: Int) -> Bool {
  @envelopes.emptied_at == now
    and @envelopes.is_free_at(now + 1)
    and @receipts.emptied_at == now
    and @receipts.is_free_at(now + 1)
    and @sender.is_idle_at(now)
}

// Arrivals come before timers, so a receipt that arrives right at the deadline is in time.
fn World.step(edit self, now: Micros) -> List<Action> {
  proved require @can_wait_until(now)
  claim @is_settled_at(now)
  claim @sender.pieces == old @sender.pieces

  // The receiver changes, and answers, only by an envelope that has just arrived.
  spec far = alone.receiver_turn(old @receiver, (old @envelopes).arriving_at(now))
  claim identical(@receiver, far.end) and @receipts.has_taken(far.sends, old @receipts.past)

  // The sender changes, and sends, only by its own clock and a receipt that has just arrived.
  spec near = alone.sender_turn(old @sender, now, (old @receipts).arriving_at(now))
  claim identical(@sender, near.end) and @envelopes.has_taken(near.sends, old @envelopes.past)

  // Nor does the sender learn anything from being woken because of an arrival at the far end.
  claim if (old @sender).is_idle_at(now) and (old @receipts).arriving_at(now) is none {
    identical(@sender, old @sender) and @envelopes.past == old @envelopes.past
  }

  var actions = List<Action>()
  @pass_envelope(now, edit actions)
  @pass_receipt(now, edit actions)
  for number in @sender.check_timers(now) { actions.push(:fell_due(number)) }
  @let_sender_send(now, edit actions)
  actions
}

fn World.pass_envelope(edit self, now: Micros, edit actions: List<Action>) {
  proved require @envelopes.can_wait_until(now) and @receipts.is_free_at(now)
  proved require @receipts.can_wait_until(now)
  claim @envelopes.emptied_at == now and @envelopes.past == old @envelopes.past
  claim @receipts.can_wait_until(now) and @receipts.is_free_at(now + 1)

  // What happens at the far end tells the sender nothing.
  claim identical(@sender, old @sender)

  envelope = @envelopes.take_arrived(now) else return
  had = @receiver.delivered.size
  answer = @receiver.receive(envelope)
  actions.push(:arrived(envelope.number, answer.outcome))
  for at in had..@receiver.delivered.size { actions.push(:delivered(at + 1)) }
  actions.push(:sent(@receipts.put(now, answer.receipt.number, answer.receipt)))
}

fn World.pass_receipt(edit self, now: Micros, edit actions: List<Action>) {
  proved require @receipts.can_wait_until(now)
  claim @receipts.emptied_at == now and @receipts.past == old @receipts.past
  claim @sender.pieces == old @sender.pieces

  receipt = @receipts.take_arrived(now) else return
  had = @sender.confirmed_through
  for number in @sender.hear(receipt) { actions.push(:confirmed(number)) }
  if @sender.confirmed_through > had { actions.push(:window_moved(@sender.confirmed_through + 1)) }
}

fn World.let_sender_send(edit self, now: Micros, edit actions: List<Action>) {
  proved require @envelopes.is_free_at(now) and @sender.is_patient_at(now)
  claim @envelopes.emptied_at == old @envelopes.emptied_at and @envelopes.is_free_at(now + 1)
  claim @sender.is_idle_at(now)
  claim @sender.pieces == old @sender.pieces

  departure = @sender.send(now) else return
  number = departure.envelope.number
  if departure.knowledge is some(knowledge) {
    truth = truth_about(number, @receiver, @envelopes, @receipts)
    actions.push(:resent(Resend { number, knowledge, truth }))
  }

  actions.push(:sent(@envelopes.put(now, number, departure.envelope)))
}

fn truth_about(
  number: Int,
  receiver: Receiver,
  envelopes: Link<Envelope>,
  receipts: Link<Receipt>,
) -> Truth {
  if receiver.has(number) {
    is_coming = receipts.in_flight.any(flight => flight.cargo.covers(number, receiver.strategy))
    return if is_coming { :receipt_on_way } else { :receipt_lost }
  }

  if envelopes.in_flight.any(flight => flight.cargo.number == number) { return :envelope_on_way }
  trip = envelopes.latest_trip(number) else panic("a piece that's resent has been sent")
  if trip.is_lost { :envelope_lost } else { :envelope_discarded }
}

// Needless repeats may still be on the link when the sender is done, and they're played out too.
fn World.is_over(self) -> Bool {
  @sender.is_done() and @envelopes.in_flight.is_empty() and @receipts.in_flight.is_empty()
}

fn World.next_time(self) -> Micros? {
  claim every now: Int {
    if @is_settled_at(now) and result is some(next) { next > now and @can_wait_until(next) }
  }

  [@sender.next_wake(), @envelopes.next_arrival(), @receipts.next_arrival()]
    .filter_map(t => t)
    .min()
}
