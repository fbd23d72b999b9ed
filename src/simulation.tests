import ./helpers { scripted }

// Lists the envelopes that leave, each as its number and the time in milliseconds.
fn departures(scenario: Scenario, strategy: Strategy) -> Text {
  var words = List<Text>()
  for event in simulate_strategy(scenario, strategy).events {
    if event.action is :sent(trip) and trip.parcel.kind is :envelope {
      words.push("{trip.parcel.number}@{event.at / 1000}")
    }
  }

  words.join(" ")
}

fn truths(scenario: Scenario, strategy: Strategy) -> List<Truth> {
  simulate_strategy(scenario, strategy).events.filter_map(event => {
    if event.action is :resent(resend) { some(resend.truth) } else { none }
  })
}

test "each strategy recovers from a lost envelope in its own way" {
  scenario = scripted("2")
  expect departures(scenario, :one_at_a_time) == "1@0 2@200 2@500 3@700 4@900"
  expect departures(scenario, :resend_all) == "1@0 2@25 3@50 4@200 2@325 3@350 4@375"
  expect departures(scenario, :resend_missing) == "1@0 2@25 3@50 4@200 2@325"
  expect truths(scenario, :resend_all) == [:envelope_lost, :envelope_discarded, :envelope_discarded]
}

test "a later receipt makes up for a lost one, but only if receipts are cumulative" {
  scenario = scripted("r1")
  expect departures(scenario, :resend_all) == "1@0 2@25 3@50 4@225"
  expect departures(scenario, :resend_missing) == "1@0 2@25 3@50 1@300 4@500"
  expect truths(scenario, :resend_missing) == [:receipt_lost]
}

test "a receipt that arrives right at the deadline is in time" {
  expect truths(scripted("", timeout_ms: 200), each(Strategy.all)).is_empty()
}

test "a timeout that's too short repeats pieces that are doing fine" {
  expect truths(scripted("", timeout_ms: 80), :one_at_a_time)[..2]
    == [:envelope_on_way, :receipt_on_way]
}
