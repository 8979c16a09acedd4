// Proves that asking for a batch or its sheet tells a builder nothing about anyone else's. Nothing
// calls this code. A proof can't follow the list's walk, so that's left to src/main.tests.
import error
import server/http
import server/private_rows { Private }
import ./access
import ./state { Batch, State }

type Outcome = found(Batch) | refused(error.Error)

// Both routes make their reply from just this.
fn outcome_of(state: State, caller: http.SignedIn<Text>, id: Str) -> Outcome {
  :found(access.batch(state, access.viewer_for(caller), id) catch refusal {
    return :refused(refusal)
  })
}

// Adding, replacing or removing another builder's batch changes nothing, not even a refusal's
// words.
pub fn others_batches_change_no_reply(
  edit state: State,
  caller: http.SignedIn<Text>,
  asked_id: Str,
  key: (Text, Text),
  other_batch: Private<Batch>?,
) -> ProofOnly<Bool> fails nothing {
  claim result

  if key.0 == caller.id { return proof_only(true) }

  before = outcome_of(state, caller, asked_id)
  if other_batch is some(row) { state.batches.put(key, row) } else { state.batches.remove(key) }
  after = outcome_of(state, caller, asked_id)
  proof_only(identical(before, after))
}
