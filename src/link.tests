test "parcels arrive in order, one delay after they left, unless they're lost" {
  var link = Link.new<Text>(:envelope, 100, :scripted(losses.parse_script("2 r1", 2)))
  expect not link.put(0, 1, "one").is_lost
  expect link.put(10, 2, "two").is_lost
  expect link.put(20, 2, "two again")
    == Trip { parcel: Parcel { kind: :envelope, number: 2, copy_number: 2 }, is_lost: false }

  expect link.take_arrived(99) is none
  expect link.take_arrived(100) == Flight { cargo: "one", number: 1, left_at: 0 }
  expect link.next_arrival() == 120
  expect link.take_arrived(119) is none
  expect link.take_arrived(120) == Flight { cargo: "two again", number: 2, left_at: 20 }
  expect link.next_arrival() is none
}
