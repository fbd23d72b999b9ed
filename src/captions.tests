import ./helpers { Sample, scripted }

fn captions(script: Str, strategy: Strategy) -> List<Caption> {
  for_run(simulation.simulate_strategy(scripted(script), strategy), 300_000)
}

test "going back explains the overdue piece, and then those behind it" {
  expect captions("1", :resend_all)[..2] == [
    Caption {
      at: 300_000,
      heading: "Piece 1 goes again at 300 ms",
      knew: "No receipt for piece 1 came within 300 ms, so it starts again from there. Nothing was confirmed yet.",
      hidden: "The last copy is lost, so this repeat is needed.",
    },
    Caption {
      at: 325_000,
      heading: "Piece 2 goes again at 325 ms",
      knew: "Piece 1 timed out, so every unconfirmed piece after it goes again too. Nothing was confirmed yet.",
      hidden: "The last copy arrived out of order, and the receiver threw it away.",
    },
  ]
}

// Piece 4 arrives at 300 ms, but its receipt isn't back when piece 2 goes again at 325 ms.
test "a caption doesn't count a receipt that is still on the link" {
  expect captions("2", :resend_missing)[0].knew.ends_with("Pieces 1 and 3 were confirmed.")
}

test "to the sender, a lost envelope and a lost receipt look the same" {
  lost_envelope = captions("2", :one_at_a_time)[0]
  lost_receipt = captions("r2", :one_at_a_time)[0]
  expect lost_envelope.knew == "No receipt for piece 2 came within 300 ms. Piece 1 was confirmed."
  expect lost_receipt.knew == lost_envelope.knew
  expect lost_receipt.hidden == "The piece did arrive. It's the receipt that is lost."
}

test "every repeated envelope has a caption, and no other does" (
  sample: Sample,
  strategy: Strategy,
) {
  run = simulation.simulate_strategy(sample.scenario(), strategy)
  repeats = run.events.filter(event => {
    event.action is :sent(trip) and trip.parcel.kind is :envelope and trip.parcel.copy_number > 1
  })

  expect for_run(run, sample.timeout).map(caption => caption.at) == repeats.map(event => event.at)
}
