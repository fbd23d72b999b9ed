// What each end would do at one instant if it were alone, with nothing but what has just reached
// it. Only claims call these, to say that the simulation gives neither end any more than this.
import ./protocol { Envelope, Micros, Receipt, is_genuine }
import ./receiver { Receiver }
import ./sender { Sender }

// `sends` is the number on the parcel that it sends, if any.
pub data Turn<End> { end: End, sends: Int? }

pub fn receiver_turn(take receiver: Receiver, arrival: Envelope?) -> Turn<Receiver> {
  proved require if arrival is some(envelope) { is_genuine(envelope, receiver.original) }

  envelope = arrival else return Turn { end: receiver, sends: none }
  answer = receiver.receive(envelope)
  Turn { end: receiver, sends: answer.receipt.number }
}

pub fn sender_turn(take sender: Sender, now: Micros, arrival: Receipt?) -> Turn<Sender> {
  if arrival is some(receipt) { _ = sender.hear(receipt) }
  _ = sender.check_timers(now)
  departure = sender.send(now)
  Turn { end: sender, sends: departure?.envelope.number }
}
