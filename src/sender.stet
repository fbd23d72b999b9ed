// The near end. All that it knows comes from its own clock, and from the receipts that are passed
// to `hear`.
import ./numbering
import ./order { is_rising }
import ./protocol { Envelope, Limits, Micros, PieceNumber, Receipt, Strategy, is_genuine }

// The state of a piece that has been sent at least once.
pub type Slot =
  | waiting(deadline: Micros)
  | due(overdue: Int)  // It has to go again, because the timer of the piece `overdue` ran out.
  | confirmed

// `overdue` is the piece whose timer ran out, and is none the first time that a piece is sent.
pub data Departure { number: PieceNumber, envelope: Envelope, overdue: Int? }

pub type Sender {
  pub readonly strategy: Strategy,
  pub readonly limits: Limits,
  pub readonly pieces: List<Text>,
  pub readonly slots: List<Slot> = [],  // Piece n's is at n - 1.
  pub readonly confirmed_through: Size = 0,
  free_at: Micros = 0,  // when the next envelope may leave
}
  claim @confirmed_through <= @slots.size <= @pieces.size
  claim every at in 0..@confirmed_through { @slots[at] is :confirmed }
  claim @slots.get(@confirmed_through) is not some(:confirmed)
  claim every at, slot in @slots {
    if slot is :due(overdue) {
      overdue == at + 1 or (@strategy is :resend_all and overdue <= at)
    }
  }

  claim @slots.size - @confirmed_through <= @limits.window_for(@strategy)

// Unconfirmed pieces never outnumber the window.
pub proof fn keeps_to_window(sender: Sender) {
  claim sender.slots.count(slot => slot is not :confirmed)
    <= sender.limits.window_for(sender.strategy)
}

pub fn Sender.new(strategy: Strategy, limits: Limits, take pieces: List<Text>) -> Sender {
  Sender { strategy, limits, pieces }
}

pub spec fn Sender.has_confirmed(self, number: Int) -> Bool {
  1 <= number <= @slots.size and @slots[number - 1] is :confirmed
}

pub spec fn Sender.has_due(self, number: Int) -> Bool {
  1 <= number <= @slots.size and @slots[number - 1] is :due(_)
}

pub spec fn Sender.is_waiting(self, number: Int) -> Bool {
  1 <= number <= @slots.size and @slots[number - 1] is :waiting(_)
}

// Whether no timer has run out by this time.
pub spec fn Sender.is_patient_at(self, now: Int) -> Bool {
  every slot in @slots {
    if slot is :waiting(deadline) { deadline > now }
  }
}

// Whether its own clock gives it nothing to do at this time.
pub spec fn Sender.is_idle_at(self, now: Int) -> Bool {
  @is_patient_at(now) and (now < @free_at or not @has_something_to_send())
}

spec fn Sender.has_something_to_send(self) -> Bool {
  has_room = @slots.size - @confirmed_through < @limits.window_for(@strategy)
  (has_room and @slots.size < @pieces.size) or any slot in @slots { slot is :due(_) }
}

pub fn Sender.is_done(self) -> Bool { @confirmed_through == @pieces.size }

// The last piece that it takes a receipt to speak for. One that isn't selective never names less
// than the one before it did.
pub fn Sender.identify(self, receipt: Receipt) -> Int {
  done = @confirmed_through
  lowest = if @strategy.is_selective() { @limits.oldest_in_play(done) } else { done }
  @limits.numbering.piece_with(receipt.stamp, lowest)
}

// With enough stamps, a receipt that isn't too old is taken for just the piece that it names.
pub proof fn reads_receipt(sender: Sender, receipt: Receipt, named: Size) {
  spec done = sender.confirmed_through
  spec lowest = if sender.strategy.is_selective() {
    sender.limits.oldest_in_play(done)
  } else {
    done
  }

  require sender.limits.has_enough_stamps(sender.strategy, sender.pieces.size)
  require lowest <= named <= sender.slots.size
  require receipt.stamp == sender.limits.numbering.stamp(named)

  claim sender.identify(receipt) == named

  numbering.reads_back(sender.limits.numbering, named, lowest)
}

// Returns the pieces that the receipt newly confirms.
pub fn Sender.hear(edit self, receipt: Receipt) -> List<Int> {
  // Just the pieces that the receipt speaks for are confirmed.
  claim @slots.size == old @slots.size
  claim every at, slot in @slots {
    is_covered = @strategy.covers((old self).identify(receipt), at + 1)
    slot == if is_covered { :confirmed } else { (old @slots)[at] }
  }

  // It returns each of those once, unless it was confirmed already.
  claim is_rising(result)
  claim every number: Int {
    result.has(number) == (@has_confirmed(number) and not (old self).has_confirmed(number))
  }

  named = @identify(receipt)
  var confirmed = List<Int>()
  for at in @confirmed_through..@slots.size {
    if @slots[at] is not :confirmed and @strategy.covers(named, at + 1) {
      @slots[at] = :confirmed
      confirmed.push(at + 1)
    }
  }

  while @slots.get(@confirmed_through) is some(:confirmed) { @confirmed_through += 1 }
  confirmed
}

// Marks the pieces that have to go again because a timer has run out, and returns them.
pub fn Sender.check_timers(edit self, now: Micros) -> List<Int> {
  // No piece is confirmed or forgotten, and nothing changes unless a timer has run out.
  claim @slots.size == old @slots.size
  claim every at, slot in @slots { (slot is :confirmed) == ((old @slots)[at] is :confirmed) }
  claim if every slot in old @slots { not slot.has_run_out(now) } { @slots == old @slots }
  claim @is_patient_at(now)
  claim every number: Int {
    @has_due(number) == ((old self).has_due(number) or result.has(number))
  }

  // A piece falls due when its own timer has run out, or when going back, an earlier piece's.
  claim every number in result { (old self).is_waiting(number) and @has_due(number) }
  claim every at, slot in @slots {
    slot == (old @slots)[at] or (result.has(at + 1) and (old self).may_become(at + 1, slot, now))
  }

  var due = List<Int>(), going_back_to: Int? = none
  for at in @confirmed_through..@slots.size {
    invariant if going_back_to is some(overdue) {
      not @strategy.is_selective()
        and @confirmed_through < overdue <= at
        and (old self).is_overdue(overdue, now)
    }

    if @slots[at] is not :waiting(_) { continue }
    if going_back_to is none and not @slots[at].has_run_out(now) { continue }

    overdue = going_back_to else (at + 1)
    if not @strategy.is_selective() { going_back_to = overdue }
    @slots[at] = :due(overdue)
    due.push(at + 1)
  }

  due
}

pub spec fn Sender.is_overdue(self, number: Int, now: Int) -> Bool {
  1 <= number <= @slots.size and @slots[number - 1] is :waiting(deadline) and deadline <= now
}

// Whether the timers can put a piece in this state.
pub spec fn Sender.may_become(self, number: Int, slot: Slot, now: Int) -> Bool {
  slot is :due(overdue)
    and @is_overdue(overdue, now)
    and (overdue == number or (@strategy is :resend_all and overdue < number))
}

fn Slot.has_run_out(self, now: Micros) -> Bool { self is :waiting(deadline) and deadline <= now }

// Sends one envelope if any may leave now, and starts its timer.
pub fn Sender.send(edit self, now: Micros) -> Departure? {
  claim if result is some(departure) {
    is_genuine(departure.envelope, departure.number, @pieces)
      and departure.envelope.stamp == @limits.numbering.stamp(departure.number)
      and @is_waiting(departure.number)
  }

  // A piece only goes again when it's due, and then the sender says why.
  claim if result is some(departure) {
    at = departure.number - 1
    if at < old @slots.size {
      (old @slots)[at] is :due(_) and departure.overdue is not none
    }
  }

  // It blames the very timer that made the piece due.
  claim if result is some(departure) and departure.overdue is some(overdue) {
    number = departure.number
    (old @slots).get(number - 1) == Slot.due(overdue)
      and (overdue == number or (@strategy is :resend_all and overdue < number))
  }

  // Sending confirms nothing.
  claim every at, slot in @slots {
    (slot is :confirmed) == (at < old @slots.size and (old @slots)[at] is :confirmed)
  }

  // It sends as soon as it can, and then has nothing more to do at this instant.
  claim if (old self).is_patient_at(now) {
    (result is none) == (old self).is_idle_at(now) and @is_idle_at(now)
  }

  claim if result is none { identical(self, old self) }

  if now < @free_at { return none }
  at = try @next_to_send()
  overdue = if @slots.get(at) is some(:due(blamed)) { some(blamed) } else { none }

  waiting = Slot.waiting(now + @limits.timeout)
  if at < @slots.size { @slots[at] = waiting } else { @slots.push(waiting) }
  @free_at = now + @limits.gap
  envelope = Envelope { stamp: @limits.numbering.stamp(at + 1), text: @pieces[at] }
  Departure { number: at + 1, envelope, overdue }
}

// Returns the position of the oldest piece that's due, or else of a new one that fits the window.
fn Sender.next_to_send(self) -> Size? {
  claim (result is not none) == @has_something_to_send()

  for at in @confirmed_through..@slots.size {
    if @slots[at] is :due(_) { return at }
  }

  has_room = @slots.size - @confirmed_through < @limits.window_for(@strategy)
  if has_room and @slots.size < @pieces.size { @slots.size } else { none }
}

// When the sender will next have something to do, if no receipt comes first. Ask after `send`.
pub fn Sender.next_wake(self) -> Micros? {
  claim every now: Int {
    @is_idle_at(now) == (result is none or (result is some(wake) and now < wake))
  }

  var times = @slots[@confirmed_through..].filter_map(slot => {
    if slot is :waiting(deadline) { some(deadline) } else { none }
  })

  if @next_to_send() is not none { times.push(@free_at) }
  times.min()
}
