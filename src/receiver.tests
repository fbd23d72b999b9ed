const pieces: List<Text> = ["a", "b", "c", "d"]
const limits = Limits { window: 4, timeout: 100, gap: 10 }

fn Receiver.get(edit self, number: Int) -> (Outcome, Int) {
  outcome = @outcome_for(number)
  answer = @receive(Envelope { stamp: @limits.numbering.stamp(number), text: pieces[number - 1] })
  (outcome, answer.receipt.stamp)
}

test "without a buffer, an early piece is thrown away, and the receipt says what's in order" {
  var receiver =
    Receiver(each(Strategy.one_at_a_time, Strategy.resend_all), limits, proof_only(pieces))
  expect receiver.get(2) == (:discarded, 0)
  expect receiver.get(1) == (:delivered, 1)
  expect receiver.get(3) == (:discarded, 1)
  expect receiver.get(2) == (:delivered, 2)
  expect receiver.get(1) == (:duplicate, 2)
  expect receiver.delivered == ["a", "b"]
}

test "early pieces wait in the buffer until the gap before them is filled" {
  var receiver = Receiver(:resend_missing, limits, proof_only(pieces))
  expect receiver.get(4) == (:held, 4)
  expect receiver.get(2) == (:held, 2)
  expect receiver.get(2) == (:duplicate, 2)
  expect receiver.delivered.is_empty()

  expect receiver.get(1) == (:delivered, 1)
  expect receiver.delivered == ["a", "b"]
  expect receiver.get(3) == (:delivered, 3)
  expect receiver.delivered == pieces and receiver.held.is_empty()
}

test "with one bit, the same stamp is a duplicate at first, and a new piece later" {
  var receiver = Receiver(
    each(Strategy.all),
    Limits { ..limits, window: 1, numbering: :wrapping(1) },
    proof_only(pieces),
  )
  expect receiver.get(1) == (:delivered, 0)
  expect receiver.get(1) == (:duplicate, 0)
  expect receiver.get(2) == (:delivered, 1)
  expect receiver.get(3) == (:delivered, 0)
  expect receiver.delivered == ["a", "b", "c"]
}
