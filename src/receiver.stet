// The far end. All that it knows comes from the envelopes that are passed to `receive`.
import ./numbering
import ./protocol { Envelope, Limits, Receipt, Strategy, is_genuine }

// What became of an envelope at the receiver.
pub type Outcome =
  | delivered  // It was next in order, so it joined the text.
  | held       // It came early, and waits in the buffer.
  | discarded  // It came early, and this strategy has no buffer.
  | duplicate  // The receiver already had it.

// `named` is the last piece that the receipt speaks for.
pub data Answer { named: Size, receipt: Receipt }

pub type Receiver {
  pub readonly strategy: Strategy,
  pub readonly limits: Limits,
  pub readonly delivered: List<Text> = [],
  pub readonly held: Map<Int, Text> = Map(),
  // Only claims can read this, so the receiver can't peek at the message.
  pub readonly original: ProofOnly<List<Text>>,
}
  // The delivered text is an exact beginning of the original.
  claim @delivered.size <= @original.size and @delivered == @original[..@delivered.size]
  // The buffer only holds true pieces, and none that could be delivered.
  claim every number, text in @held {
    @delivered.size + 1 < number <= @original.size and text == @original[number - 1]
  }

  claim @strategy.is_selective() or every number: Int { not @held.has(number) }

pub fn Receiver.new(
  strategy: Strategy,
  limits: Limits,
  original: ProofOnly<List<Text>>,
) -> Receiver {
  Receiver { strategy, limits, original }
}

pub fn Receiver.has(self, number: Int) -> Bool { number <= @delivered.size or @held.has(number) }

// The piece that it takes an envelope for. Without a buffer, it only has to tell the next piece
// from the rest, and may take a duplicate for an early one, since it keeps neither.
pub fn Receiver.identify(self, envelope: Envelope) -> Int {
  done = @delivered.size
  lowest = if @strategy.is_selective() { @limits.oldest_in_play(done) } else { done + 1 }
  @limits.numbering.piece_with(envelope.stamp, lowest)
}

// With enough stamps, an envelope that's within a window of the text's end is never kept as the
// wrong piece, or refused for one.
pub proof fn reads_envelope(receiver: Receiver, envelope: Envelope, number: Size) {
  spec done = receiver.delivered.size
  spec window = receiver.limits.window_for(receiver.strategy)

  require receiver.limits.has_enough_stamps(receiver.strategy, receiver.original.size)
  require 1 <= number <= receiver.original.size and done - window < number <= done + window
  require envelope.stamp == receiver.limits.numbering.stamp(number)

  claim receiver.identify(envelope) == number
    or (not receiver.strategy.is_selective()
      and number != done + 1
      and receiver.identify(envelope) != done + 1)

  if receiver.strategy.is_selective() {
    // Two windows of pieces all have different stamps.
    numbering.reads_back(receiver.limits.numbering, number, receiver.limits.oldest_in_play(done))
  } else if number > done {
    // So do the pieces in the window that starts at the next one.
    numbering.reads_back(receiver.limits.numbering, number, done + 1)
  } else {
    // A duplicate may share an early piece's stamp, but never the next one's.
    numbering.is_not_mistaken(receiver.limits.numbering, number, done + 1)
  }
}

// Whether an envelope holds the piece that it's taken for, if it would be kept.
pub spec fn Receiver.can_trust(self, envelope: Envelope) -> Bool {
  number = @identify(envelope)
  if @outcome_for(number) is :delivered | :held { is_genuine(envelope, number, @original) }
}

pub fn Receiver.receive(edit self, envelope: Envelope) -> Answer {
  proved require @can_trust(envelope)
  claim result.receipt.stamp == @limits.numbering.stamp(result.named)

  // A receipt only speaks for pieces that are here, and a piece that's here stays here.
  claim every number: Int {
    if @strategy.covers(result.named, number) { @has(number) }
  }

  claim every number: Int {
    if (old self).has(number) { @has(number) }
  }

  claim @delivered.size >= old @delivered.size

  // No piece is gained but the one that arrived, and the next one in order is never refused.
  spec arrived = (old self).identify(envelope)
  claim every number: Int {
    if @has(number) { (old self).has(number) or number == arrived }
  }

  claim if arrived == old @delivered.size + 1 { @has(arrived) }

  number = @identify(envelope)
  match @outcome_for(number) {
    :delivered => @deliver(envelope)
    :held => @held[number] = envelope.text
    :discarded | :duplicate => {}
  }

  named = if @strategy.is_selective() { number } else { @delivered.size }
  Answer { named, receipt: Receipt { stamp: @limits.numbering.stamp(named) } }
}

pub fn Receiver.outcome_for(self, number: Int) -> Outcome {
  if @has(number) { return :duplicate }
  if number == @delivered.size + 1 { return :delivered }
  if @strategy.is_selective() { :held } else { :discarded }
}

// Adds the next piece to the text, and then any that were waiting for it.
fn Receiver.deliver(edit self, envelope: Envelope) {
  proved require is_genuine(envelope, @delivered.size + 1, @original)
  claim every number: Int {
    @has(number) == ((old self).has(number) or number == old @delivered.size + 1)
  }

  claim @delivered.size > old @delivered.size

  @delivered.push(envelope.text)
  while @held.swap_remove(@delivered.size + 1) is some(text) { @delivered.push(text) }
}
