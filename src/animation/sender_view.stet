// The left of a lane: the state of each piece, its timer, and the window that slides over them.
import markup
import ../events { Run }
import ../protocol { Micros }
import ./cells { Grid, cell_height, cell_width, column_pitch }
import ./pacing { Seconds }
import ./stage { Hue, Stage, faint, left_edge }

const grid = Grid { left: left_edge, row_pitch: 66 }

pub fn bottom(stage: Stage) -> Int { grid.bottom(stage.scenario.pieces.size) }

pub fn draw(stage: Stage, run: Run) -> Html {
  var parts: List<Html> = [grid.title("SENDER"), window(stage, run), unconfirmed_count(stage, run)]
  for at, history in histories(run, stage.scenario.pieces.size) {
    hues = history.map(change => (shown_at(stage, change), change.state.hue))
    parts.push(grid.cell(stage, "sender", at + 1, hues))
    parts.push(grid.piece(at + 1, stage.scenario.pieces[at]))
    for index, change in history {
      if change.state is :sent | :resent {
        parts.push(timer(stage, at + 1, change, stopped_at: history[index + 1].at))
      }
    }
  }

  Html.join(parts)
}

table State | hue: Hue {
  sent      | :blue
  resent    | :blue
  due       | :red
  confirmed | :green
}

data Change { at: Micros, state: State }

// Each piece's changes, of which the last is always its confirmation.
fn histories(run: Run, piece_count: Size) -> List<List<Change>> {
  var all = List.filled(piece_count, List<Change>())
  for event in run.events {
    (number, state) = match event.action {
      :sent(trip) if trip.parcel.kind is :envelope =>
        (trip.parcel.number, if trip.parcel.is_repeat() { State.resent } else { State.sent })
      :fell_due(due) => (due, State.due)
      :confirmed(confirmed) => (confirmed, State.confirmed)
      else => continue
    }

    all[number - 1].push(Change { at: event.at, state })
  }

  all
}

// A piece that goes again stays red while its caption is read.
fn shown_at(stage: Stage, change: Change) -> Seconds {
  if change.state is :resent {
    stage.pacing.leaves(change.at)
  } else {
    stage.pacing.reaches(change.at)
  }
}

fn timer(stage: Stage, number: Int, start: Change, stopped_at: Micros) -> Html {
  (x, cell_top) = grid.corner(number)
  y = cell_top + cell_height + 4
  share_left = 1.0 - F64(stopped_at - start.at) / F64(stage.scenario.limits.timeout)
  full = F64(cell_width)
  drain = stage.reel.slide("width", stage.ramp(start.at, stopped_at, full, full * share_left))
  bar: Html = """
    <rect x='{x}' y='{y}' width='{cell_width}' height='8' fill='white' stroke='{faint}'/><rect class='timer' x='{x}' y='{y}' width='0' height='8' fill='{Hue.blue.strong}'>{drain}</rect>
    """

  stage.reel.show(shown_at(stage, start), stage.pacing.reaches(stopped_at), bar)
}

// A band behind the cells, with a segment for each, so that it can go on from one row to the next.
fn window(stage: Stage, run: Run) -> Html {
  // When the window's left edge passed each piece.
  var passed = List<Seconds>()
  for event in run.events {
    if event.action is :window_moved(first) {
      passed.grow_to(first - 1, stage.pacing.reaches(event.at))
    }
  }

  size = stage.scenario.limits.window_for(run.strategy)
  var segments = List<Html>()
  for at, until in passed {
    (x, y) = grid.corner(at + 1)
    segment: Html = """
      <rect class='window' x='{x - 3}' y='{y - 5}' width='{column_pitch + 2}' height='{grid.row_pitch - 2}' fill='{Hue.violet.pale}'/>
      """

    segments.push(stage.reel.show(if at < size { 0.0 } else { passed[at - size] }, until, segment))
  }

  Html.join(segments)
}

fn unconfirmed_count(stage: Stage, run: Run) -> Html {
  size = stage.scenario.limits.window_for(run.strategy)
  var remarks = List<(Seconds, Html)>(), count = 0
  for event in run.events {
    count += match event.action {
      :sent(trip) if trip.parcel.kind is :envelope and not trip.parcel.is_repeat() => 1
      :confirmed(_) => -1
      else => continue
    }

    text = "{count} unconfirmed, in a window of {size}"
    remarks.push((stage.pacing.reaches(event.at), grid.remark(:violet, text)))
  }

  stage.reel.in_turn(remarks)
}
