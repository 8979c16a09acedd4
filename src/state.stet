// The stored data, and the rules that it follows. Rows are kept in memory, and each change is
// synced to a log on disk before its response is sent.
import server/private_rows { Private }
import server/saved_state { Tx }
import server/store
import ./access
import ./binning { Bins }
import ./carrying { Stock }
import ./chains
import ./design { Design }
import ./pairing { StageCount }
import ./units { Ratio }
import ./upload { BatchName, Upload }

pub const max_batches = 500

// The bins are saved, and not worked out again, since a later release might pair the parts another
// way after the builder has soldered them.
pub type Batch {
  pub readonly name: BatchName,
  pub readonly created_at: Moment,
  pub readonly target_q: Ratio?,
  pub readonly design: Design,
  pub readonly bins: Bins,
  pub readonly stages_wanted: StageCount? = none,
  pub readonly from_batch: Text? = none,
}
  // No part is in two stages, every stage is within tolerance and this design's band, and no part
  // that's left over or set aside is in a stage.
  claim @bins.suits(@design)

pub Batch is store.Row

// Whether the bins are a right answer for the carried parts and the file's together.
pub spec fn is_sorting_for(upload: Upload, stock: Stock, bins: Bins) -> Bool {
  opaque
  binning.is_sorting_of(
    upload.design,
    stock.carried + upload.readings,
    stock.used,
    upload.stages_wanted,
    bins,
  )
}

pub fn Batch.new(upload: Upload, bins: Bins, created_at: Moment, stock: Stock) -> Batch {
  // A batch doesn't keep its file, so the rules that need it are proved here, of every caller.
  proved require is_sorting_for(upload, stock, bins)
  claim result.design == upload.design and result.bins == bins
  claim result.stages_wanted == upload.stages_wanted and result.from_batch == upload.from_batch

  Batch {
    name: upload.name,
    created_at,
    target_q: upload.target_q,
    design: upload.design,
    bins,
    stages_wanted: upload.stages_wanted,
    from_batch: upload.from_batch,
  }
}

// Finds a batch by the key of the one that it draws on. No two may draw on the same one.
pub data BatchIndexes { source: store.Index<(Text, Text)> }

pub BatchIndexes is store.Indexes<(Text, Text), Private<Batch>> {
  fn add_keys(edit self, key: (Text, Text), stored: Private<Batch>) {
    if stored.read_for_index(@source).from_batch is some(id) { @source.add_unique((key.0, id)) }
  }
}

// A batch's key is its owner and its id.
pub type State {
  pub batches: store.Table<(Text, Text), Private<Batch>, store.InMemory, BatchIndexes> =
    store.Table(),
}

pub State is store.Tables

pub const database = saved_state.Database<State>.new()

// Deletes a removed member's batches. The library calls it as that member.
pub fn State.remove_member(edit self, edit tx: Tx, _member_id: Str) {
  State { batches: _ } = self  // A new table won't compile until it's listed here.
  _ = @batches.remove_range(:under(tx.user_id))
}

pub State is saved_state.Stored {
  keeps_members = true

  // This runs after every change. If a rule is broken, nothing is saved.
  fn rules(before: State, after: State, edit tx: Tx) {
    State { batches } = after  // A new table won't compile until it's listed here.

    only_own = batches.all_changes(before.batches, ((owner, _), _, _) => owner == tx.user_id)
    kept_only_own = tx.keeps_rule("a builder can add and remove only their own batches", only_own)
    proved require kept_only_own

    // A batch's owner decides who can read it.
    true_owner = batches.all_new_values(before.batches, row => row.owner, id => id == tx.user_id)
    kept_true_owner = tx.keeps_rule("a batch belongs to the builder who uploaded it", true_owner)
    proved require kept_true_owner

    never_edited = batches.all_changes(before.batches, (_, was, now) => {
      was is none or now is none or was == now
    })

    kept_never_edited = tx.keeps_rule("a saved batch never changes", never_edited)
    proved require kept_never_edited

    // The index sees to it that a chain doesn't branch.
    no_gap = batches.all_changes(before.batches, (key, _, now) => {
      now is not none or batches.count_by(it => it.source, key) == 0
    })

    tx.guard_rule("a batch stays for as long as it's drawn on", no_gap)

    // This checks the whole chain again, whatever the route read before the change.
    writer = access.writer_for(tx)
    no_reuse = batches.all_changes(before.batches, (_, _, now) => {
      stored = now else return true
      access.read_batch(writer, stored) is some(batch) and chains.can_follow(before, writer, batch)
    })

    tx.guard_rule("a batch draws on a saved one, and reuses no part of its chain", no_reuse)

    // A request may break this rule, so it has a message, which is sent with a 409.
    tx.guard_rule(
      "a builder stays within the quota of batches",
      batches.count_under(tx.user_id) <= max(max_batches, before.batches.count_under(tx.user_id)),
      message: "You have too many batches. Delete one first.",
    )
  }
}
