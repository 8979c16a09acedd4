// The routes for each builder's batches.
import multipart
import server/http { Created, Reply, Request, Response, SignedIn }
import server/private_rows { Private }
import server/sheets
import server/verbs { Verbs }
import ./access
import ./binning
import ./sheet
import ./state { Batch, database }
import ./upload { Upload }
import ./views { BatchView }

pub fn add_routes(edit router: http.Router<Text>) {
  router.with(http.Options { max_body: 1 << 20 }, group => group.write("POST /batches", create))
  router.read("GET /batches/:id", show)
  router.read("GET /batches/:id/sheet.csv", download)
}

fn create(caller: SignedIn<Text>, request: Request, form: multipart.Form) -> Response {
  // This comes before the change, so that other writers don't wait for a large bag.
  (sent, bins) = request.compute(() => {
    read = upload.read(form)
    (read, binning.sort_into_bins(read.design, read.readings))
  })

  database.write(request, caller, (state, tx) => {
    id = tx.new_id()
    batch = Batch {
      name: sent.name,
      created_at: tx.now,
      target_q: sent.target_q,
      design: sent.design,
      bins,
    }

    reply = Created(views.whole(id, batch))
    state.batches.insert(access.writer_for(tx).key(id), Private(tx.user_id, batch))
    reply.respond()
  })
}

fn show(caller: SignedIn<Text>, request: Request, id: Str) -> BatchView {
  database.read(
    request,
    state => views.whole(id, access.batch(state, access.viewer_for(caller), id)),
  )
}

fn download(caller: SignedIn<Text>, request: Request, id: Str) -> Response {
  database.read(request, state => {
    batch = access.batch(state, access.viewer_for(caller), id)
    sheets.download("batch-{id}.csv", sheet.of(batch.bins))
  })
}
