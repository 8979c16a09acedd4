// These tests break each rule in `State.rules` on purpose. The routes never do, so nothing else
// would notice if a rule were weakened or removed.
import bytes
import codec
import csv
import ./carrying
import ./measurements
import ./samples { batch_of, equal_100pf }
import ./sheet

// Returns whether the rules let `user_id` make this edit, starting from a State in which Ann has
// one batch.
fn is_allowed(user_id: Str, make_edit: fn(edit State)) -> Bool {
  var before = State {}
  add_batch(edit before, "ann", 0)
  is_allowed_from(before, user_id, make_edit)
}

fn is_allowed_from(before: State, user_id: Str, make_edit: fn(edit State)) -> Bool {
  var after = copy before, tx = saved_state.fake_tx(user_id, Moment.epoch())
  make_edit(edit after)
  saved_state.run_rules(before, after, edit tx)
  tx.broken_rule is none
}

fn row_of(owner: Str, name: BatchName, from_batch: Text? = none, file: Str = "") -> Private<Batch> {
  Private(owner, batch_of(equal_100pf, measurements.read_file(file), name, from_batch))
}

fn add_batch(edit state: State, owner: Str, number: Int) {
  state.batches.put((owner, "{number}"), row_of(owner, "filter"))
}

test "a builder can add and remove only their own batches" {
  expect is_allowed("ann", state => state.batches.remove(("ann", "0")))
  expect not is_allowed("bo", state => state.batches.remove(("ann", "0")))
  expect not is_allowed("bo", state => state.batches.insert(("ann", "1"), row_of("bo", "x")))
}

test "a batch belongs to the builder who uploaded it" {
  expect not is_allowed("bo", state => state.batches.insert(("bo", "1"), row_of("ann", "x")))
}

test "a saved batch never changes" {
  expect not is_allowed("ann", state => state.batches.put(("ann", "0"), row_of("ann", "other")))
}

test "a builder has at most 500 batches" {
  expect is_allowed("ann", state => for i in 1..500 { add_batch(edit state, "ann", i) })
  expect not is_allowed("ann", state => for i in 1..501 { add_batch(edit state, "ann", i) })
}

test "a removed member's batches are deleted, and nobody else's are" {
  var state = State {}, tx = saved_state.fake_tx("ann", Moment.epoch())
  for owner in ["ann", "bo"] { add_batch(edit state, owner, 0) }
  state.remove_member(edit tx, "ann")
  expect state.batches.size() == 1 and state.batches.has(("bo", "0"))
}

// Adds one of Ann's batches, as a route would if it forgot which parts were used.
fn add_link(edit state: State, id: Str, source: Text?, file: Str = "") {
  state.batches.insert(("ann", id), row_of("ann", "filter", source, file))
}

fn chain_of_two() -> State {
  var state = State {}
  add_link(edit state, "a", none, "1,100\n2,100")
  add_link(edit state, "b", "a", "3,100\n4,100")
  state
}

fn may_edit_chain(make_edit: fn(edit State)) -> Bool {
  is_allowed_from(chain_of_two(), "ann", make_edit)
}

test "no part is in two stages of a chain" {
  file = each("{each(1..=4)},100\n6,100", "5,100\n{each(1..=4)},100")
  expect not may_edit_chain(state => add_link(edit state, "c", "b", file))
  expect may_edit_chain(state => add_link(edit state, "c", none, file))
  expect may_edit_chain(state => add_link(edit state, "c", "b", "5,100\n6,100"))
}

test "a batch draws on a saved one, which then stays" {
  expect not may_edit_chain(state => add_link(edit state, "c", Text(each("c", "unknown"))))
  expect not may_edit_chain(state => state.batches.remove(("ann", "a")))
  expect not may_edit_chain(state => {
    add_link(edit state, "c", "b")
    state.batches.remove(("ann", "b"))
  })

  expect may_edit_chain(state => state.batches.remove(("ann", "b")))
  expect may_edit_chain(state => _ = state.batches.remove_range(:under("ann")))
}

test "only one batch draws on a batch" {
  state = chain_of_two()
  expect state.batches.has_conflict(("ann", "c"), row_of("ann", "filter", "a"))
  expect not state.batches.has_conflict(("ann", "c"), row_of("ann", "filter", "b"))
}

// What an earlier release saved for 11nF and 10nF, with `tolerance` 10 and `ratio_tolerance` 20.
// The lines were "1,11000", "2,10000", "3,10000,", "?" and "4,5".
const earlier_row =
  "87df306132fe3e6aaa01d0acece4f040e0850000001cd32da4593a5e021ab0ad01c1e4ea19d0071aa0860119"
    + "e803e000e0835b057c08725ba102f057095e84fc01766b949125d602021aa086010084fc01766b949125d601"
    + "011ab0ad0100a302c579baa685fc01766b949125d6d8f30303e00048332c31303030302cc0515e85fc01766b"
    + "949125d6d8f304e0e000413fc05db985fc01766b949125d6d8f3050418320043342c35c0694960"

test "a batch that an earlier release saved keeps its sheet, and can be drawn on" {
  batch = try bytes.read_row<Batch>(try codec.from_hex(earlier_row))
  var written = sheet.of(batch.bins)
  expect csv.rows(written.take_text(), ',')[1..].map(row => row.join("|")) == [
    "assigned|1|C1|2|10000.0|2|||0.909091|",
    "assigned|1|C2|1|11000.0|1|||0.909091|",
    "set aside|||3||3|The rest of the line isn't one value in whole tenths of a picofarad.|'3,10000,||",
    "set aside|||||4|The line's first cell isn't a part number.|?||",
    "set aside|||4|5.0|5|The value is outside the nominal tolerance.|'4,5||",
  ]

  var state = State {}
  state.batches.insert(("ann", "a"), Private("ann", batch))
  expect carrying.carried_from(batch.bins).map(it => it.line) == [5]
  expect is_allowed_from(state, "ann", after => add_link(edit after, "b", "a", "3,100\n5,100"))
}
