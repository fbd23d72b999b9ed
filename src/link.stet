// One direction of the link, which carries envelopes or receipts.
import ./losses { Kind, Losses, Parcel }
import ./protocol { Interval, Micros }

pub data Flight<T> { cargo: T, left_at: Micros }

// One parcel's journey, as an onlooker sees it. Neither end is told whether it was lost.
pub data Trip { parcel: Parcel, is_lost: Bool }

pub type Link<T> {
  kind: Kind,
  losses: Losses,
  pub readonly delay: Interval,
  pub readonly in_flight: List<Flight<T>> = [],  // The oldest is first. Lost ones are left out.
  copies: Map<Int, Int> = Map(),                 // how many have left, by their number
}

pub fn Link.new<T>(kind: Kind, delay: Interval, take losses: Losses) -> Link<T> {
  Link { kind, losses, delay }
}

pub fn Link.put<T: Copy + Equal>(edit self, now: Micros, number: Int, take cargo: T) -> Trip {
  // What's lost is never in flight, so it can never arrive.
  claim @in_flight
    == if result.is_lost {
      old @in_flight
    } else {
      old @in_flight + [Flight { cargo, left_at: now }]
    }

  @copies.increment(number)
  trip = @latest_trip(number) else panic("a copy was just counted")
  if not trip.is_lost { @in_flight.push(Flight { cargo, left_at: now }) }
  trip
}

// The trip of the last parcel that left with this number.
pub fn Link.latest_trip(self, number: Int) -> Trip? {
  parcel = Parcel { kind: @kind, number, copy_number: try @copies.get(number) }
  Trip { parcel, is_lost: @losses.drops(parcel) }
}

pub fn Link.next_arrival(self) -> Micros? { (try @in_flight.first()).left_at + @delay }

pub fn Link.take_arrived<T: Copy + Equal>(edit self, now: Micros) -> T? {
  // Nothing is handed over until it has spent the whole delay on the link, and then only once.
  claim if result is some(cargo) {
    (old @in_flight).first() is some(flight)
      and flight.cargo == cargo
      and flight.left_at + @delay <= now
      and @in_flight == (old @in_flight)[1..]
  } else {
    @in_flight == old @in_flight
  }

  if try @next_arrival() > now { return none }
  @in_flight.remove(0).cargo
}
