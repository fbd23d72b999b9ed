// What each end would do at one instant if it were alone, with nothing but what has just reached
// it. Only claims call these, to say that the simulation gives neither end any more than this.
import ./protocol { Envelope, Micros, Receipt }
import ./receiver { Receiver }
import ./sender { Sender }

// `sends` is the piece that its parcel is about, if it sends one.
pub data Turn<End> { end: End, sends: Int? }

pub fn receiver_turn(take receiver: Receiver, arrival: Envelope?) -> Turn<Receiver> {
  proved require if arrival is some(envelope) { receiver.can_trust(envelope) }

  envelope = arrival else return Turn { end: receiver, sends: none }
  answer = receiver.receive(envelope)
  Turn { end: receiver, sends: answer.named }
}

pub fn sender_turn(take sender: Sender, now: Micros, arrival: Receipt?) -> Turn<Sender> {
  if arrival is some(receipt) { _ = sender.hear(receipt) }
  _ = sender.check_timers(now)
  departure = sender.send(now)
  Turn { end: sender, sends: departure?.number }
}
