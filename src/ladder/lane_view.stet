// One strategy's ladder. From the left, it has the labels of the timeouts and of the envelopes, the
// sender's line, the arrows, the receiver's line, and its answers.
import markup
import ../captions { Caption }
import ../link { Trip }
import ../losses { Kind }
import ../protocol { Micros, Strategy }
import ../receiver { Outcome }
import ../size_limit { Draft }
import ../stagger { Stagger }
import ../svg { bold }
import ../wording
import ./ladder { Ladder, flight }
import ./margin { Label, Side }
import ./marks { place, text }
import ./scale { Scale }

pub const title_height = 46

table Strip | side: Side {
  timeouts  | :left
  envelopes | :left
  answers   | :right
}

// They're planned for the whole ladder, so a label's place is the same whichever others are drawn.
pub type Margins { timeouts: Stagger, envelopes: Stagger, answers: Stagger }

pub fn Margins.of(ladder: Ladder, scale: Scale) -> Margins {
  Margins {
    timeouts: margin.plan(labels(ladder, :timeouts), scale.line_time()),
    envelopes: margin.plan(labels(ladder, :envelopes), scale.line_time()),
    answers: margin.plan(labels(ladder, :answers), scale.line_time()),
  }
}

pub fn Margins.width(self) -> Int {
  @timeouts.breadth() + @envelopes.breadth() + @answers.breadth()
}

// How far a label is from its upright line.
fn Margins.distance(self, strip: Strip, label: Label) -> Int {
  match strip {
    :timeouts => @envelopes.breadth() + @timeouts.position(label.at)
    :envelopes => @envelopes.position(label.at)
    :answers => @answers.position(label.at)
  }
}

table letter(strategy: Strategy) -> Str {
  :one_at_a_time  => "A"
  :resend_all     => "B"
  :resend_missing => "C"
}

// What a repeat's label calls its caption, as in "[B2]".
pub fn reference(caption: Caption) -> Text { "[{letter(caption.knowledge.strategy)}{caption.nth}]" }

fn labels(ladder: Ladder, strip: Strip) -> List<Label> {
  var found = List<Label>(), latest_outcome: Outcome? = none
  for happening in ladder.happenings {
    at = happening.at
    match (strip, happening.deed) {
      (:timeouts, :timed_out(number)) =>
        found.push(Label { at, kind: "timeout", symbol: marks.hourglass, words: "{number}" })
      (:envelopes, :left(trip)) if trip.parcel.kind is :envelope => {
        number = wording.envelope_label(ladder.numbering, trip.parcel.number)
        found.push(
          if ladder.caption_of(happening) is some(caption) {
            Label { at, kind: "departure", words: "{number} {reference(caption)}", is_bold: true }
          } else {
            Label { at, kind: "departure", words: number }
          }
        )
      }
      (:answers, :envelope_arrived(_, outcome, _)) => latest_outcome = outcome
      (:answers, :left(trip)) if trip.parcel.kind is :receipt => {
        outcome = latest_outcome else panic("a receipt answers an envelope")
        words = wording.receipt_label(ladder.numbering, ladder.strategy, trip.parcel.number)
        found.push(Label { at, kind: "answer", symbol: marks.outcome_symbol(outcome), words })
      }
      else => {}
    }
  }

  found
}

// `top` is where the scale begins, and `span` is the distance between the upright lines.
pub data Lane { margins: Margins, left: Int, top: Int, span: Int }

pub fn Lane.sender_x(self) -> Int {
  @left + @margins.timeouts.breadth() + @margins.envelopes.breadth()
}

pub fn Lane.receiver_x(self) -> Int { @sender_x() + @span }

pub fn Lane.right(self) -> Int { @left + @margins.width() + @span }

pub fn Lane.draw(self, edit draft: Draft, whole: Ladder, scale: Scale, cut: Micros?) {
  ladder = whole.cut_after(cut)
  draft.add_markup(@titles(ladder.strategy))
  for happening in ladder.happenings {
    :left(trip) = happening.deed else continue
    draft.add_markup(@arrow(happening.at, trip, scale, cut))
  }

  // A leader may have to pass behind other labels, so the leaders all come first.
  for is_leader in [true, false] {
    for strip in Strip.all {
      x = F64(if strip.side is :left { @sender_x() } else { @receiver_x() })
      for label in labels(ladder, strip) {
        (y, distance) = (F64(@top) + scale.depth(label.at), @margins.distance(strip, label))
        draft.add_markup(
          if is_leader {
            place("leader", x, y, margin.leader(strip.side, distance))
          } else {
            place(label.kind, x, y, label.draw(strip.side, distance))
          }
        )
      }
    }
  }
}

fn Lane.titles(self, strategy: Strategy) -> Html {
  middle = (@left + @right()) / 2
  title = bold(text(middle, @top - 34, "{letter(strategy)}: {strategy.title}", :middle))
  """
    <g class='titles'><g font-size='12'>{title}</g>{text(middle, @top - 22, strategy.textbook_name, :middle)}{text(@sender_x(), @top - 9, "Sender", :middle)}{text(@receiver_x(), @top - 9, "Receiver", :middle)}</g>

    """
}

// Every arrow has the same slope, so it doesn't show its fate before its end.
fn Lane.arrow(self, left_at: Micros, trip: Trip, scale: Scale, cut: Micros?) -> Html {
  kind = trip.parcel.kind
  (start, across) = match kind {
    :envelope => (@sender_x(), F64(@span))
    :receipt => (@receiver_x(), F64(-@span))
  }

  down = F64(scale.pitch)
  (time, ending) = flight(left_at, trip, scale.delay, cut)
  share = F64(time) / F64(scale.delay)
  (x, y) = (share * across, share * down)
  end: Html = match ending {
    :arrives => place("head", x, y, marks.head(across, down))
    :is_lost => place("cross", x, y, marks.cross)
    :is_cut => ""
  }

  place(
    class_of(kind),
    F64(start),
    F64(@top) + scale.depth(left_at),
    "{marks.shaft(kind, trip.parcel.is_repeat(), x, y)}{end}",
  )
}

table class_of(kind: Kind) -> Literal {
  :envelope => "envelope"
  :receipt  => "receipt"
}
