// For tests that have to fill an outbox, which players can't.
pub fn tell_everyone(text: Str) {
  shared_state.change(Shared, (state, tx) => {
    for guest in state.guests.keys() { state.tell(edit tx, guest, text) }
  })
}
