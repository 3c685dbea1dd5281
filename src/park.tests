test "a table goes when its last player does" {
  var park = Park {}, tx = Tx.for_test()
  ann = park.admit()
  park.join(edit tx, ann, "castle", "Ann")
  park.see_out(edit tx, ann)
  expect park.parties.is_empty() and park.guests.is_empty()
}

test "an outbox that nobody reads stops growing" {
  var park = Park {}, tx = Tx.for_test()
  ann = park.admit()
  for _ in 0..300 { park.tell(edit tx, ann, "x".repeat(1000)) }
  outbox = park.take_outbox(ann)
  expect outbox.is_last and outbox.text.ends_with("x\nYou fell too far behind.\n")
  expect outbox.text.size < max_outbox_size + 100
}

fn Park.desert_a_game(edit self, table_name: Name) {
  var tx = Tx.for_test()
  guests = List.filled_by(3, _ => @admit())
  for guest in guests { @join(edit tx, guest, table_name, "p{guest}") }
  @act(edit tx, guests[0], :start)
  for guest in guests { @see_out(edit tx, guest) }
}

test "a full park clears the game that was deserted first, but never a table with a guest" {
  var park = Park {}, tx = Tx.for_test()
  park.desert_a_game("older")
  _ = tasks.sleep(1s)
  park.desert_a_game("newer")
  for number in 1..max_tables { park.join(edit tx, park.admit(), "t{number}", "Ann") }
  expect not park.parties.has("older") and park.parties.has("newer")

  park.join(edit tx, park.admit(), "last", "Ann")
  late = park.admit()
  expect park.join(edit tx, late, "extra", "Bob") fails Refused { .. }
  park.join(edit tx, late, "last", "Bob")
  expect park.parties.size() == max_tables
}
