// The routes for each builder's batches.
import error
import multipart
import server/http { Created, Reply, Request, Response, SignedIn }
import server/private_rows { Private }
import server/sheets
import server/verbs { Verbs }
import ./access
import ./binning
import ./sheet
import ./state { Batch, database }
import ./upload { Upload }
import ./views { BatchList, BatchView }

pub fn add_routes(edit router: http.Router<Text>) {
  // The slowest bags take about a second, which is well over the default limit.
  router.with(
    http.Options { max_body: 1 << 20, cpu: 10s },
    group => group.write("POST /batches", create),
  )
  router.read("GET /batches", list)
  router.read("GET /batches/:id", show)
  router.read("GET /batches/:id/sheet.csv", download)
  router.write("DELETE /batches/:id", delete)
}

fn create(caller: SignedIn<Text>, request: Request, form: multipart.Form) -> Response {
  // This comes before the change, so that other writers don't wait for a large bag.
  (sent, bins) = request.compute(() => {
    read = upload.read(form)
    (read, binning.sort_into_bins(read.design, read.readings, read.stages_wanted))
  })

  database.write(request, caller, (state, tx) => {
    id = tx.new_id()
    batch = Batch(sent, bins, tx.now)
    reply = Created(views.whole(id, batch))
    state.batches.insert(access.writer_for(tx).key(id), Private(tx.user_id, batch))
    reply.respond()
  })
}

type PageSize = Int where 1 <= it <= 100
data Wanted is http.Query { from: Text = "", limit: PageSize = 50 }

// Ids rise with time, so this lists the newest first.
fn list(caller: SignedIn<Text>, request: Request, wanted: Wanted) -> BatchList {
  database.read(request, state => {
    viewer = access.viewer_for(caller)
    rows = state.batches.all().under(viewer.builder()).reversed()
    page = rows.page(wanted.from, wanted.limit, ((_, id), stored) => {
      views.summary(id, try access.read_batch(viewer, stored))
    })

    BatchList { batches: page.items, next: page.next }
  })
}

fn show(caller: SignedIn<Text>, request: Request, id: Str) -> BatchView {
  database.read(
    request,
    state => views.whole(id, access.batch(state, access.viewer_for(caller), id)),
  )
}

fn download(caller: SignedIn<Text>, request: Request, id: Str) -> Response {
  database.read(request, state => {
    batch = access.batch(state, access.viewer_for(caller), id)
    sheets.download("batch-{id}.csv", sheet.of(batch.bins))
  })
}

fn delete(caller: SignedIn<Text>, request: Request, id: Str) -> Response {
  database.write(request, caller, (state, tx) => {
    key = access.writer_for(tx).key(id)
    if not state.batches.has(key) { fail error.not_found() }
    state.batches.remove(key)
    http.empty(204)
  })
}
