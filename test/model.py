"""The three strategies, written plainly from README.md and NOTES.md. Times are in microseconds."""
import copy
import re
from dataclasses import dataclass, field

ONE_AT_A_TIME, RESEND_ALL, RESEND_MISSING = STRATEGIES = range(3)
TITLES = ["One piece at a time", "Resend everything", "Resend what is missing"]
NAMES = ["stop-and-wait", "go-back-n", "selective-repeat"]
UNITS = {"us": 1, "ms": 1000, "s": 1_000_000, "h": 3_600_000_000}


def micros(text):
    number, unit = re.fullmatch(r"([\d,.]+) ?([a-z]+)", text).groups()
    return round(float(number.replace(",", "")) * UNITS[unit])


class Settings:
    def __init__(self, message, options):
        given = dict(zip(options[::2], options[1::2]))
        characters = re.findall(".(?:\u200d.)*", message, re.DOTALL)
        size = int(given.get("--piece", -(-len(characters) // 8)))
        self.pieces = ["".join(characters[at : at + size]) for at in range(0, len(characters), size)]
        self.delay = micros(given.get("--delay", "100ms"))
        self.timeout = micros(given["--timeout"]) if "--timeout" in given else 3 * self.delay
        self.gap = micros(given["--gap"]) if "--gap" in given else -(-self.delay // 4)
        self.window = int(given.get("--window", 4))
        self.bits = int(given["--bits"]) if "--bits" in given else None
        self.speed = float(given.get("--speed", 1))
        self.is_seeded = "--seed" in given
        chosen = given.get("--only", ",".join(NAMES)).lower().split(",")
        self.strategies = [strategy for strategy in STRATEGIES if NAMES[strategy] in chosen]

        # Each lost parcel's kind, number and copy.
        self.lost = set()
        for receipt, number, how, count in re.findall(r"(r?)(\d+)(?:([x@])(\d+))?", given.get("--lose", "")):
            last = int(count or 1)
            for nth in range(1 if how == "x" else last, last + 1):
                self.lost.add(("receipt" if receipt else "envelope", int(number), nth))

    def stamp(self, number):
        """What travels for a piece under --bits, or else None. "Got none" names piece 0."""
        if self.bits:
            return f"#{(number - 1) % 2**self.bits}"


def without_bits(options):
    return re.sub(r"--bits \d+", "", options)


@dataclass
class Parcel:
    kind: str
    number: int
    copy: int
    is_lost: bool
    left_at: int
    gone_at: int  # when it arrives, or gets to the middle if it's lost


@dataclass
class State:
    """How things stand after all that happens at one instant."""

    now: int = 0
    kept: set = field(default_factory=set)  # what the receiver has
    delivered: int = 0
    arrivals: list = field(default_factory=list)  # each one's time, number and outcome
    sent: dict = field(default_factory=dict)  # each piece's latest envelope
    deadlines: dict = field(default_factory=dict)  # the timers that are running
    confirmed: set = field(default_factory=set)


class Run:
    def __init__(self, settings, strategy):
        self.settings, self.title, self.is_selective = settings, TITLES[strategy], strategy == RESEND_MISSING
        self.window = 1 if strategy == ONE_AT_A_TIME else settings.window
        self.parcels, self.states, self.timeouts = [], [], []
        state, free_at = State(), 0
        while True:
            for number in self.arriving("envelope", state.now):
                self.receive(state, number)
            for number in self.arriving("receipt", state.now):
                state.confirmed |= {number} if self.is_selective else set(range(1, number + 1))

            running = {number: at for number, at in state.deadlines.items() if number not in state.confirmed}
            self.timeouts += [(at, number) for number, at in running.items() if at == state.now]
            goes_back = not self.is_selective and state.now in running.values()
            state.deadlines = {number: at for number, at in running.items() if at > state.now and not goes_back}

            ready = [n for n in self.in_window(state) if n not in state.confirmed and n not in state.deadlines]
            if ready and state.now >= free_at:
                state.sent[ready[0]] = self.put("envelope", ready[0], state.now)
                state.deadlines[ready[0]] = state.now + settings.timeout
                free_at = state.now + settings.gap

            self.states.append(copy.deepcopy(state))
            times = [free_at, *state.deadlines.values(), *(parcel.gone_at for parcel in self.parcels)]
            state.now = min((time for time in times if time > state.now), default=None)
            if state.now is None:
                break

        count = len(settings.pieces)
        self.delivered_at = next(state.now for state in self.states if state.delivered == count)
        self.confirmed_at = next(state.now for state in self.states if len(state.confirmed) == count)
        self.envelopes = [parcel for parcel in self.parcels if parcel.kind == "envelope"]
        self.repeats = [envelope for envelope in self.envelopes if envelope.copy > 1]
        self.ended_at = max(parcel.gone_at for parcel in self.parcels)

    def arriving(self, kind, now):
        return [each.number for each in self.parcels if (each.kind, each.gone_at, each.is_lost) == (kind, now, False)]

    def receive(self, state, number):
        if number in state.kept:
            outcome = "duplicate"
        elif number == state.delivered + 1:
            outcome = "delivered"
        else:
            outcome = "held" if self.is_selective else "discarded"
        if outcome != "discarded":
            state.kept.add(number)
        while state.delivered + 1 in state.kept:
            state.delivered += 1
        state.arrivals.append((state.now, number, outcome))
        self.put("receipt", number if self.is_selective else state.delivered, state.now)

    def put(self, kind, number, now):
        nth = 1 + sum((each.kind, each.number) == (kind, number) for each in self.parcels)
        is_lost = (kind, number, nth) in self.settings.lost
        in_view = -(-self.settings.delay // 2) if is_lost else self.settings.delay
        self.parcels.append(Parcel(kind, number, nth, is_lost, now, now + in_view))
        return self.parcels[-1]

    def covers(self, receipt, number):
        return number == receipt if self.is_selective else number <= receipt

    def in_window(self, state):
        numbers = range(1, len(self.settings.pieces) + 1)
        oldest = min(set(numbers) - state.confirmed, default=len(numbers) + 1)
        return numbers[oldest - 1 :][: self.window]

    def state_at(self, time):
        return [state for state in self.states if state.now <= time][-1]

    def on_link_at(self, time):
        return [parcel for parcel in self.parcels if parcel.left_at <= time < parcel.gone_at]

    def counts_at(self, time):
        """How many envelopes have left, how many of those were repeats, and how many were wasted."""
        wasted = [outcome for _, _, outcome in self.state_at(time).arrivals if outcome in ("duplicate", "discarded")]
        return [sum(each.left_at <= time for each in sent) for sent in (self.envelopes, self.repeats)] + [len(wasted)]
