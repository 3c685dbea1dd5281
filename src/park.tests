test "a table goes when its last player does" {
  var park = Park {}, tx = Tx.for_test()
  ann = park.admit()
  park.join(edit tx, ann, "castle", "Ann")
  park.see_out(edit tx, ann)
  expect park.parties.is_empty() and park.guests.is_empty()
}

test "an outbox that nobody reads stops growing" {
  var park = Park {}, tx = Tx.for_test()
  ann = park.admit()
  for _ in 0..300 { park.tell(edit tx, ann, "x".repeat(1000)) }
  outbox = park.take_outbox(ann)
  expect outbox.is_last and outbox.text.ends_with("x\nYou fell too far behind.\n")
  expect outbox.text.size < max_outbox_size + 100
}
