import ../helpers { Sample, scripted }
import ../protocol
import ../simulation

test "a piece that's lost waits, falls due, goes again and is confirmed" {
  run = simulation.simulate_strategy(scripted("2"), :resend_missing)
  expect histories(run, 4)[1].map(change => (change.at / 1000, change.state))
    == [(25, :sent), (325, :due), (325, :resent), (525, :confirmed)]
}

test "every timer stops, after it starts and by its deadline" (
  sample: Sample,
  strategy: protocol.Strategy,
) {
  run = simulation.simulate_strategy(sample.scenario(), strategy)
  for history in histories(run, sample.piece_count) {
    for index, change in history {
      if change.state is not :sent | :resent { continue }
      next = history[index + 1]
      expect next.state is :due | :confirmed and 0 < next.at - change.at <= sample.timeout
    }
  }
}
