// What the sender knew as it sent a piece again.
import ./events { Event }
import ./onlooker { add_up }
import ./order { is_rising }
import ./protocol { Micros, Strategy }

pub data Knowledge {
  strategy: Strategy,
  timeout: Micros,
  overdue: Int,  // the piece whose timer ran out
  confirmed: Confirmed,
}

// The pieces that have been confirmed at one point in a run. A list for each repeat could fill the
// memory, so this has their bounds, and looks up the rest in a table that the whole run shares.
pub type Confirmed {
  pub readonly events_seen: Size = 0,   // how many of the run's events come before that point
  pub readonly through: Size = 0,       // Every piece up to this one is confirmed,
  highest: Size = 0,                    // and none after this one.
  confirming_event: Frozen<List<Int>>,  // for each piece, the index of the event that confirms it
}

// Whether it has just the pieces that were confirmed by its point among these events.
pub spec fn Confirmed.is_true_to(self, events: [Event]) -> Bool {
  confirmed = add_up(events[..@events_seen]).confirmed
  @events_seen <= events.size
    and finds_confirmations(@confirming_event, events)
    and @highest <= @confirming_event.size
    and every number: Int {
      (if 1 <= number <= @through { confirmed.has(number) })
        and (if confirmed.has(number) { 1 <= number <= @highest })
    }
}

pub fn Confirmed.at_start(events: [Event], piece_count: Size) -> Confirmed {
  claim result.events_seen == 0 and result.is_true_to(events)

  Confirmed { confirming_event: Frozen.of(find_confirmations(events, piece_count)) }
}

// Moves on by one of the run's events.
pub fn Confirmed.see_next(edit self, events: [Event]) {
  proved require @events_seen < events.size and @is_true_to(events)
  claim @events_seen == old @events_seen + 1 and @is_true_to(events)

  event = events[@events_seen]
  @events_seen += 1
  if event.action is :confirmed(number) {
    @highest = max(@highest, number)
    while @through < @highest and @has(@through + 1) { @through += 1 }
  }
}

fn Confirmed.has(self, number: Int) -> Bool { @confirming_event[number - 1] < @events_seen }

// The pieces that are confirmed while an earlier one isn't.
pub fn Confirmed.beyond(self) -> List<Int> {
  claim every number: Int {
    result.has(number) == (@through < number <= @highest and @has(number))
  }

  claim is_rising(result)

  var numbers = List<Int>()
  for offset, index in @confirming_event[@through..@highest] {
    if index < @events_seen { numbers.push(@through + 1 + offset) }
  }

  numbers
}

// Whether these indexes tell which pieces had been confirmed at each point among the events.
spec fn finds_confirmations(confirming_event: [Int], events: [Event]) -> Bool {
  every seen in 0..=events.size {
    every number: Int {
      add_up(events[..seen]).confirmed.has(number)
        == (confirming_event.get(number - 1) is some(index) and index < seen)
    }
  }
}

// Stands for a piece that nothing confirms. It comes after every index, so it's never seen.
const no_event = Int.max_value()

// The index of the first event that confirms each piece.
fn find_confirmations(events: [Event], piece_count: Size) -> List<Int> {
  claim finds_confirmations(result, events)

  var found: List<Int> = List.filled(piece_count, no_event)
  for index, event in events {
    invariant finds_confirmations(found, events[..index])
    invariant every earlier in found { earlier < index or earlier == no_event }

    if event.action is :confirmed(number) and found[number - 1] == no_event {
      found[number - 1] = index
    }
  }

  found
}
