// One direction of the link, which carries envelopes or receipts.
import ./losses { Kind, Losses, Parcel }
import ./protocol { Interval, Micros }

pub data Flight<T> { cargo: T, left_at: Micros }

// One parcel's journey, as an onlooker sees it. Neither end is told whether it was lost.
pub data Trip { parcel: Parcel, is_lost: Bool }

pub data Passage { left_at: Micros, trip: Trip }

pub spec fn Passage.number(self) -> Int { @trip.parcel.number }

// The last of some passages that has this number.
pub spec fn latest(passages: [Passage], number: Int) -> Passage? {
  claim if result is some(passage) { passage.number() == number and passages.has(passage) }
  claim if result is none {
    every passage in passages { passage.number() != number }
  }

  last = passages.last() else return none
  if last.number() == number { last } else { latest(passages[..passages.size - 1], number) }
}

pub spec fn count_copies(passages: [Passage], number: Int) -> Int {
  passages.count(passage => passage.number() == number)
}

pub type Link<T> {
  pub readonly kind: Kind,
  pub readonly losses: Losses,
  pub readonly delay: Interval,
  pub readonly in_flight: List<Flight<T>> = [],  // The oldest is first. Lost ones are left out.
  copies: Map<Int, Int> = Map(),                 // how many have left, by their number
  // All that was ever put on the link, in order.
  pub readonly past: ProofOnly<List<Passage>> = proof_only([]),
}
  claim every number: Int { (@copies.get(number) else 0) == count_copies(@past, number) }
  claim every number: Int {
    @copies.get(number) == latest(@past, number)?.trip.parcel.copy_number
  }

  // It has lost just what the script or the seed names.
  claim every passage in @past {
    passage.trip.parcel.kind == @kind and passage.trip.is_lost == @losses.drops(passage.trip.parcel)
  }

pub fn Link.new<T>(kind: Kind, delay: Interval, take losses: Losses) -> Link<T> {
  Link { kind, losses, delay }
}

pub fn Link.put<T: Copy + Equal>(edit self, now: Micros, number: Int, take cargo: T) -> Trip {
  // Its fate depends only on its kind, its number and how many like it went before.
  claim result.parcel.kind == @kind and result.parcel.number == number
  claim result.parcel.copy_number == count_copies(old @past, number) + 1
  claim result.is_lost == @losses.drops(result.parcel)
  claim @past == old @past + [Passage { left_at: now, trip: result }]

  // What's lost is never in flight, so it can never arrive.
  claim @in_flight
    == if result.is_lost {
      old @in_flight
    } else {
      old @in_flight + [Flight { cargo, left_at: now }]
    }

  copy_number = (@copies.get(number) else 0) + 1
  @copies[number] = copy_number
  trip = trip_of(Parcel { kind: @kind, number, copy_number }, @losses)
  if not trip.is_lost { @in_flight.push(Flight { cargo, left_at: now }) }
  @past = proof_only(@past + [Passage { left_at: now, trip }])
  trip
}

fn trip_of(parcel: Parcel, losses: Losses) -> Trip {
  Trip { parcel, is_lost: losses.drops(parcel) }
}

// The trip of the last parcel that left with this number.
pub fn Link.latest_trip(self, number: Int) -> Trip? {
  claim result == latest(@past, number)?.trip

  trip_of(Parcel { kind: @kind, number, copy_number: try @copies.get(number) }, @losses)
}

pub fn Link.next_arrival(self) -> Micros? { (try @in_flight.first()).left_at + @delay }

pub fn Link.take_arrived<T: Copy + Equal>(edit self, now: Micros) -> T? {
  // Nothing is handed over until it has spent the whole delay on the link, and then only once.
  claim if result is some(cargo) {
    (old @in_flight).first() is some(flight)
      and flight.cargo == cargo
      and flight.left_at + @delay <= now
      and @in_flight == (old @in_flight)[1..]
  } else {
    @in_flight == old @in_flight
  }

  if try @next_arrival() > now { return none }
  @in_flight.remove(0).cargo
}
