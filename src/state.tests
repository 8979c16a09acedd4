// These tests break each rule in `State.rules` on purpose. The routes never do, so nothing else
// would notice if a rule were weakened or removed.
import ./measurements

// Returns whether the rules let `user_id` make this edit, starting from a State in which Ann has
// one batch.
fn is_allowed(user_id: Str, make_edit: fn(edit State)) -> Bool {
  var before = State {}
  add_batch(edit before, "ann", 0)
  is_allowed_from(before, user_id, make_edit)
}

fn is_allowed_from(before: State, user_id: Str, make_edit: fn(edit State)) -> Bool {
  var after = copy before, tx = saved_state.fake_tx(user_id, Moment.epoch())
  make_edit(edit after)
  saved_state.run_rules(before, after, edit tx)
  tx.broken_rule is none
}

fn batch_of(
  owner: Str,
  name: BatchName,
  from_batch: Text? = none,
  file: Str = "",
) -> Private<Batch> {
  design = Design { c1_nominal: 100, c2_nominal: 100, tolerance: 5, band: :between(1, 1) }
  upload = Upload {
    name,
    target_q: none,
    design,
    from_batch,
    readings: measurements.read_file(file),
  }

  Private(owner, Batch(upload, binning.sort_into_bins(design, upload.readings), Moment.epoch()))
}

fn add_batch(edit state: State, owner: Str, number: Int) {
  state.batches.put((owner, "{number}"), batch_of(owner, "filter"))
}

test "a builder can add and remove only their own batches" {
  expect is_allowed("ann", state => state.batches.remove(("ann", "0")))
  expect not is_allowed("bo", state => state.batches.remove(("ann", "0")))
  expect not is_allowed("bo", state => state.batches.insert(("ann", "1"), batch_of("bo", "x")))
}

test "a batch belongs to the builder who uploaded it" {
  expect not is_allowed("bo", state => state.batches.insert(("bo", "1"), batch_of("ann", "x")))
}

test "a saved batch never changes" {
  expect not is_allowed("ann", state => state.batches.put(("ann", "0"), batch_of("ann", "other")))
}

test "a builder has at most 500 batches" {
  expect is_allowed("ann", state => for i in 1..500 { add_batch(edit state, "ann", i) })
  expect not is_allowed("ann", state => for i in 1..501 { add_batch(edit state, "ann", i) })
}

test "a removed member's batches are deleted, and nobody else's are" {
  var state = State {}, tx = saved_state.fake_tx("ann", Moment.epoch())
  for owner in ["ann", "bo"] { add_batch(edit state, owner, 0) }
  state.remove_member(edit tx, "ann")
  expect state.batches.size() == 1 and state.batches.has(("bo", "0"))
}

// Adds one of Ann's batches, as a route would if it forgot which parts were used.
fn add_link(edit state: State, id: Str, source: Text?, file: Str = "") {
  state.batches.insert(("ann", id), batch_of("ann", "filter", source, file))
}

fn chain_of_two() -> State {
  var state = State {}
  add_link(edit state, "a", none, "1,100\n2,100")
  add_link(edit state, "b", "a", "3,100\n4,100")
  state
}

fn may_edit_chain(make_edit: fn(edit State)) -> Bool {
  is_allowed_from(chain_of_two(), "ann", make_edit)
}

test "no part is in two stages of a chain" {
  file = each("{each(1..=4)},100\n6,100", "5,100\n{each(1..=4)},100")
  expect not may_edit_chain(state => add_link(edit state, "c", "b", file))
  expect may_edit_chain(state => add_link(edit state, "c", none, file))
  expect may_edit_chain(state => add_link(edit state, "c", "b", "5,100\n6,100"))
}

test "a batch draws on a saved one, which then stays" {
  expect not may_edit_chain(state => add_link(edit state, "c", Text(each("c", "unknown"))))
  expect not may_edit_chain(state => state.batches.remove(("ann", "a")))
  expect not may_edit_chain(state => {
    add_link(edit state, "c", "b")
    state.batches.remove(("ann", "b"))
  })

  expect may_edit_chain(state => state.batches.remove(("ann", "b")))
  expect may_edit_chain(state => _ = state.batches.remove_range(:under("ann")))
}

test "only one batch draws on a batch" {
  state = chain_of_two()
  expect state.batches.has_conflict(("ann", "c"), batch_of("ann", "filter", "a"))
  expect not state.batches.has_conflict(("ann", "c"), batch_of("ann", "filter", "b"))
}
