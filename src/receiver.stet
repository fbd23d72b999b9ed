// The far end. All that it knows comes from the envelopes that are passed to `receive`.
import ./protocol { Envelope, Receipt, Strategy, is_genuine }

// What the receiver did with an envelope.
pub type Outcome =
  | delivered  // It was next in order, so it joined the text.
  | held       // It came early, and waits in the buffer.
  | discarded  // It came early, and this strategy has no buffer.
  | duplicate  // The receiver already had it.

pub data Answer { outcome: Outcome, receipt: Receipt }

pub type Receiver {
  pub readonly strategy: Strategy,
  pub readonly delivered: List<Text> = [],
  pub readonly held: Map<Int, Text> = Map(),
  // Only claims can read this, so the receiver can't peek at the message.
  pub readonly original: ProofOnly<List<Text>>,
}
  // The delivered text is an exact beginning of the original.
  claim @delivered.size <= @original.size and @delivered == @original[..@delivered.size]
  // The buffer only holds true pieces, and none that could be delivered.
  claim every number, text in @held {
    @delivered.size + 1 < number <= @original.size and text == @original[number - 1]
  }

  claim @strategy.is_selective() or every number: Int { not @held.has(number) }

pub fn Receiver.new(strategy: Strategy, original: ProofOnly<List<Text>>) -> Receiver {
  Receiver { strategy, original }
}

pub fn Receiver.has(self, number: Int) -> Bool { number <= @delivered.size or @held.has(number) }

pub fn Receiver.receive(edit self, envelope: Envelope) -> Answer {
  proved require is_genuine(envelope, @original)

  // A receipt only speaks for pieces that are here, and a piece that's here stays here.
  claim every number: Int {
    if result.receipt.covers(number, @strategy) { @has(number) }
  }

  claim every number: Int {
    if (old self).has(number) { @has(number) }
  }

  claim @delivered.size >= old @delivered.size

  // No piece is gained but the one that arrived, and the next one in order is never refused.
  claim every number: Int {
    if @has(number) { (old self).has(number) or number == envelope.number }
  }

  claim if envelope.number == old @delivered.size + 1 { @has(envelope.number) }

  outcome = @outcome_for(envelope.number)
  match outcome {
    :delivered => @deliver(envelope)
    :held => @held[envelope.number] = envelope.text
    :discarded | :duplicate => {}
  }

  number = if @strategy.is_selective() { envelope.number } else { @delivered.size }
  Answer { outcome, receipt: Receipt { number } }
}

fn Receiver.outcome_for(self, number: Int) -> Outcome {
  if @has(number) { return :duplicate }
  if number == @delivered.size + 1 { return :delivered }
  if @strategy.is_selective() { :held } else { :discarded }
}

// Adds the next piece to the text, and then any that were waiting for it.
fn Receiver.deliver(edit self, envelope: Envelope) {
  proved require is_genuine(envelope, @original)
  proved require envelope.number == @delivered.size + 1
  claim every number: Int {
    @has(number) == ((old self).has(number) or number == envelope.number)
  }

  claim @delivered.size > old @delivered.size

  @delivered.push(envelope.text)
  while @held.swap_remove(@delivered.size + 1) is some(text) { @delivered.push(text) }
}
