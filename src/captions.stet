// Searches a run's events for the facts that explain each resend. caption_words.stet words them.
import ./events { Event, Resend, Run, Truth }
import ./knowledge { Confirmed, Knowledge }
import ./losses { Parcel }
import ./protocol { Interval, Micros, Strategy }
import ./scenario { Scenario }

// Its words are only made when they're asked for, since all of a run's can come to gigabytes.
pub data Caption {
  nth: Int,  // which of its run's repeats it explains, counting from 1
  at: Micros,
  number: Int,  // the piece that goes again
  knowledge: Knowledge,
  truth: Truth,
  is_loss_ahead: Bool,  // whether what's lost is still seen flying
}

pub fn for_run(run: Run, scenario: Scenario) -> List<Caption> {
  // Each resend has one caption, at its own time.
  claim result.map(caption => caption.at)
    == run.events.filter(event => event.action is :resent(_)).map(event => event.at)

  claim every at, caption in result { caption.nth == at + 1 and caption.is_true_to(run.events) }

  (strategy, timeout) = (run.strategy, scenario.limits.timeout)
  var captions = List<Caption>(), confirmed = Confirmed.at_start(run.events, scenario.pieces.size)
  for index, event in run.events {
    // `confirmed` keeps in step with the loop, so it has just what came before this event.
    invariant confirmed.events_seen == index and confirmed.is_true_to(run.events)

    if event.action is :resent(resend) {
      earlier = run.events[..index]
      captions.push(Caption {
        nth: captions.size + 1,
        at: event.at,
        number: resend.number,
        knowledge: Knowledge { strategy, timeout, overdue: resend.overdue, confirmed },
        truth: resend.truth,
        is_loss_ahead: is_lost_parcel_in_view(earlier, event.at, resend, strategy, scenario.delay),
      })
    }

    confirmed.see_next(run.events)
  }

  captions
}

// Whether it has the facts of one resend, and the pieces that were confirmed just before that.
pub spec fn Caption.is_true_to(self, events: [Event]) -> Bool {
  resend = Resend { number: @number, overdue: @knowledge.overdue, truth: @truth }
  events.get(@knowledge.confirmed.events_seen) == Event { at: @at, action: :resent(resend) }
    and @knowledge.confirmed.is_true_to(events)
}

// A parcel's fate is settled as it leaves, but a lost one is seen to fly for a while first.
fn is_lost_parcel_in_view(
  earlier: [Event],
  at: Micros,
  resend: Resend,
  strategy: Strategy,
  delay: Interval,
) -> Bool {
  if resend.truth is not :envelope_lost | :receipt_lost { return false }
  for event in reverse earlier {
    if event.action is :sent(trip) and is_about(resend, trip.parcel, strategy) {
      return at < event.at + trip.time_in_view(delay)
    }
  }

  panic("what's lost has been sent")
}

fn is_about(resend: Resend, parcel: Parcel, strategy: Strategy) -> Bool {
  match parcel.kind {
    :envelope => resend.truth is :envelope_lost and parcel.number == resend.number
    :receipt => resend.truth is :receipt_lost and strategy.covers(parcel.number, resend.number)
  }
}
