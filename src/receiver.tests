const pieces: List<Text> = ["a", "b", "c", "d"]

fn Receiver.get(edit self, number: Int) -> (Outcome, Int) {
  answer = @receive(Envelope { number, text: pieces[number - 1] })
  (answer.outcome, answer.receipt.number)
}

test "without a buffer, an early piece is thrown away, and the receipt says what's in order" {
  var receiver = Receiver(each(Strategy.one_at_a_time, Strategy.resend_all), proof_only(pieces))
  expect receiver.get(2) == (:discarded, 0)
  expect receiver.get(1) == (:delivered, 1)
  expect receiver.get(3) == (:discarded, 1)
  expect receiver.get(2) == (:delivered, 2)
  expect receiver.get(1) == (:duplicate, 2)
  expect receiver.delivered == ["a", "b"]
}

test "early pieces wait in the buffer until the gap before them is filled" {
  var receiver = Receiver(:resend_missing, proof_only(pieces))
  expect receiver.get(4) == (:held, 4)
  expect receiver.get(2) == (:held, 2)
  expect receiver.get(2) == (:duplicate, 2)
  expect receiver.delivered.is_empty()

  expect receiver.get(1) == (:delivered, 1)
  expect receiver.delivered == ["a", "b"]
  expect receiver.get(3) == (:delivered, 3)
  expect receiver.delivered == pieces and receiver.held.is_empty()
}
