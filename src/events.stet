// What happens in a run. simulation.stet records it, and all the output is made from it.
import ./link { Trip }
import ./protocol { Micros, Strategy }
import ./receiver { Outcome }

// What had really become of a piece when it was sent again. The sender can't tell these apart.
pub type Truth =
  | envelope_lost
  | envelope_on_way
  | envelope_discarded
  | receipt_lost
  | receipt_on_way

// `overdue` is the piece whose timer ran out.
pub data Resend { number: Int, overdue: Int, truth: Truth }

// Whether it goes again because an earlier piece's timer ran out, and not its own.
pub fn Resend.follows_another(self) -> Bool { @overdue != @number }

// A bare Int here is a piece's number.
pub type Action =
  | sent(Trip)      // An envelope or a receipt left.
  | resent(Resend)  // This explains the envelope that's sent next.
  | arrived(Int, Outcome)
  | delivered(Int)
  | confirmed(Int)
  | fell_due(Int)
  | window_moved(first: Int)

pub data Event { at: Micros, action: Action }

// The events are in order of time.
pub data Run { strategy: Strategy, events: List<Event>, delivered: List<Text> }

pub spec fn count_repeats(events: [Event]) -> Int {
  events.count(event => event.action is :resent(_))
}
