// Why a walk that stops at a chain's first batch has seen all of its stages.
part of chains

proof fn nothing_is_further_back(state: State, viewer: Viewer, id: Str, length: Int, steps: Int) {
  require length >= 0, back_from(state, viewer, id, length) is none
  claim if steps >= length { back_from(state, viewer, id, steps) is none }
  decreases max(steps, 0)

  if steps > length {
    nothing_is_further_back(state, viewer, id, length, steps - 1)
  }
}

proof fn the_walk_is_whole(state: State, viewer: Viewer, id: Str, length: Int, number: Int) {
  require length >= 0, back_from(state, viewer, id, length) is none
  claim is_used_in_chain(state, viewer, id, number)
    == any steps in 0..length { is_staged_back(state, viewer, id, steps, number) }

  prove every steps: Steps {
    if steps.count >= length { back_from(state, viewer, id, steps.count) is none }
  } by {
    nothing_is_further_back(state, viewer, id, length, steps.count)
  }
}
