// One direction of the link, which carries envelopes or receipts.
import ./losses { Kind, Losses, Parcel }
import ./protocol { Interval, Micros }

// `number` is the piece that the cargo is really about. The losses and the record go by it.
pub data Flight<T> { cargo: T, number: Size, left_at: Micros }

// One parcel's journey, as an onlooker sees it. Neither end is told whether it was lost.
pub data Trip { parcel: Parcel, is_lost: Bool }

// How long it's seen on the link. One that's lost gets halfway.
pub fn Trip.time_in_view(self, delay: Interval) -> Micros {
  if @is_lost { delay.ceil_div(2) } else { delay }
}

pub data Passage { left_at: Micros, trip: Trip }

pub spec fn Passage.number(self) -> Int { @trip.parcel.number }

pub spec fn Passage.is_on_way(self, at: Int, delay: Int) -> Bool {
  not @trip.is_lost and @left_at + delay > at
}

// The last of some passages that has this number.
pub spec fn latest(passages: [Passage], number: Int) -> Passage? {
  claim if result is some(passage) { passage.number() == number and passages.has(passage) }
  claim if result is none {
    every passage in passages { passage.number() != number }
  }

  last = passages.last() else return none
  if last.number() == number { last } else { latest(passages[..passages.size - 1], number) }
}

// Whether a parcel with this number left at this time, and wasn't lost.
pub spec fn got_through(passages: [Passage], number: Int, left_at: Int) -> Bool {
  any passage in passages {
    passage.number() == number and passage.left_at == left_at and not passage.trip.is_lost
  }
}

pub spec fn count_copies(passages: [Passage], number: Int) -> Int {
  passages.count(passage => passage.number() == number)
}

pub type Link<T> {
  pub readonly kind: Kind,
  pub readonly losses: Losses,
  pub readonly delay: Interval,
  pub readonly in_flight: Deque<Flight<T>> = Deque(),  // oldest first, without the lost ones
  copies: Map<Int, Int> = Map(),                       // how many have left, by their number
  // All that was ever put on the link, in order.
  pub readonly past: ProofOnly<List<Passage>> = proof_only([]),
  // All that had arrived by this time has been handed over.
  pub readonly emptied_at: ProofOnly<Micros> = proof_only(-1),
}
  claim every number: Int { (@copies.get(number) else 0) == count_copies(@past, number) }
  claim every number: Int {
    @copies.get(number) == latest(@past, number)?.trip.parcel.copy_number
  }

  // It has lost just what the script or the seed names.
  claim every passage in @past {
    passage.trip.parcel.kind == @kind and passage.trip.is_lost == @losses.drops(passage.trip.parcel)
  }

  // What's in flight is just what has left, wasn't lost and hasn't had time to arrive.
  claim every flight in @in_flight {
    flight.left_at + @delay > @emptied_at and got_through(@past, flight.number, flight.left_at)
  }

  claim every passage in @past {
    if passage.is_on_way(@emptied_at, @delay) {
      any flight in @in_flight {
        flight.number == passage.number() and flight.left_at == passage.left_at
      }
    }
  }

  // No two parcels arrive at once.
  claim every later in 0..@in_flight.size {
    every earlier in 0..later {
      @in_flight.items()[earlier].left_at < @in_flight.items()[later].left_at
    }
  }

pub spec fn Link.is_set_up<T>(self, kind: Kind, delay: Int, losses: Losses) -> Bool {
  @kind == kind and @delay == delay and @losses == losses
}

// Whether all that's been put on the link left before this time.
pub spec fn Link.is_free_at<T>(self, now: Int) -> Bool {
  @emptied_at <= now and every passage in @past { passage.left_at < now }
}

// Whether the clock can go on to this time without skipping an arrival.
pub spec fn Link.can_wait_until<T>(self, now: Int) -> Bool {
  @emptied_at < now and every flight in @in_flight { now <= flight.left_at + @delay }
}

// Whether no parcel is about a piece that's more than `lag` before that of a parcel ahead of it.
pub spec fn Link.lags_at_most<T>(self, lag: Int) -> Bool {
  every later in 0..@in_flight.size {
    every earlier in 0..later {
      @in_flight.items()[earlier].number <= @in_flight.items()[later].number + lag
    }
  }
}

// What has been on the link for exactly its delay.
pub spec fn Link.arriving_at<T>(self, now: Int) -> T? {
  flight = @in_flight.first() else return none
  if flight.left_at + @delay == now { flight.cargo } else { none }
}

// Whether all that's been put on the link since `before` is one parcel with this number, or
// nothing.
pub spec fn Link.has_taken<T>(self, number: Int?, before: [Passage]) -> Bool {
  if number is none { return @past == before }
  @past.size == before.size + 1
    and @past[..before.size] == before
    and @past[before.size].number() == number
}

pub fn Link.new<T>(kind: Kind, delay: Interval, take losses: Losses) -> Link<T> {
  Link { kind, losses, delay }
}

pub fn Link.put<T: Copy + Equal>(edit self, now: Micros, number: Size, take cargo: T) -> Trip {
  proved require @is_free_at(now)

  // Its fate depends only on its kind, its number and how many like it went before.
  claim result.parcel.kind == @kind and result.parcel.number == number
  claim result.parcel.copy_number == count_copies(old @past, number) + 1
  claim result.is_lost == @losses.drops(result.parcel)
  claim @past == old @past + [Passage { left_at: now, trip: result }]

  // What's lost is never in flight, so it can never arrive.
  claim @in_flight.items()
    == if result.is_lost {
      old @in_flight.items()
    } else {
      old @in_flight.items() + [Flight { cargo, number, left_at: now }]
    }

  copy_number = (@copies.get(number) else 0) + 1
  @copies[number] = copy_number
  trip = trip_of(Parcel { kind: @kind, number, copy_number }, @losses)
  if not trip.is_lost { @in_flight.push_back(Flight { cargo, number, left_at: now }) }
  @past = proof_only(@past + [Passage { left_at: now, trip }])
  trip
}

fn trip_of(parcel: Parcel, losses: Losses) -> Trip {
  Trip { parcel, is_lost: losses.drops(parcel) }
}

// The trip of the last parcel that left with this number.
pub fn Link.latest_trip(self, number: Int) -> Trip? {
  claim result == latest(@past, number)?.trip

  trip_of(Parcel { kind: @kind, number, copy_number: try @copies.get(number) }, @losses)
}

pub fn Link.next_arrival(self) -> Micros? { (try @in_flight.first()).left_at + @delay }

pub fn Link.take_arrived<T: Copy + Equal>(edit self, now: Micros) -> Flight<T>? {
  proved require @can_wait_until(now)

  // Each parcel is handed over as soon as it has spent the whole delay on the link, and only once.
  claim result?.cargo == (old self).arriving_at(now) and @emptied_at == now
  claim if result is some(flight) {
    (old @in_flight).first() == flight
      and flight.left_at + @delay <= now
      and @in_flight.items() == (old @in_flight.items())[1..]
  } else {
    @in_flight.items() == old @in_flight.items()
  }

  has_arrived = @next_arrival() is some(time) and time <= now
  @emptied_at = proof_only(now)
  if has_arrived { @in_flight.pop_front() } else { none }
}
