import ./helpers { Sample }
import ./simulation

test "every repeated envelope has a caption, and no other does" (
  sample: Sample,
  strategy: Strategy,
) {
  run = simulation.simulate_strategy(sample.scenario(), strategy)
  repeats = run.events.filter(event => {
    event.action is :sent(trip) and trip.parcel.kind is :envelope and trip.parcel.copy_number > 1
  })

  expect for_run(run, sample.scenario()).map(caption => caption.at)
    == repeats.map(event => event.at)
}
