// The routes for each builder's batches.
import codec
import multipart
import server/http { Created, Reply, Request, Response, SignedIn }
import server/private_rows { Private }
import server/sheets
import server/verbs { Verbs }
import ./access
import ./binning { Bins }
import ./carrying { Stock }
import ./chains
import ./sheet
import ./state { Batch, database, is_sorting_for }
import ./upload { Upload }
import ./views { BatchList, BatchView }

pub fn add_routes(edit router: http.Router<Text>) {
  // The slowest bags take a second or two, which is well over the default limit.
  router.with(
    http.Options { max_body: 1 << 20, cpu: 10s },
    group => group.write("POST /batches", create),
  )
  router.read("GET /batches", list)
  router.read("GET /batches/:id", show)
  router.read("GET /batches/:id/sheet.csv", download)
  router.write("DELETE /batches/:id", delete)
}

fn create(caller: SignedIn<Text>, request: Request, form: multipart.Form) -> Response {
  upload = request.compute(() => Upload.from_form(form))
  stock =
    database.read(request, state => chains.stock_for(state, access.viewer_for(caller), upload))

  // This comes before the change, so that other writers don't wait for a large bag.
  bins = request.compute(() => sort(upload, stock))

  database.write(request, caller, (state, tx) => {
    writer = access.writer_for(tx)

    // Another request may have deleted that batch or drawn on it since it was read.
    if upload.from_batch is some(source) { chains.check_is_last(state, writer, source) }
    id = tx.new_id()
    batch = Batch(upload, bins, tx.now, stock)
    reply = Created(views.whole(id, batch))
    state.batches.insert(writer.key(id), Private(tx.user_id, batch))
    reply.respond()
  })
}

fn sort(upload: Upload, stock: Stock) -> Bins {
  claim if succeeds { is_sorting_for(upload, stock, result) }

  readings = upload.with_carried(stock.carried)
  binning.sort_into_bins(upload.design, readings, upload.stages_wanted, stock.used)
}

type PageSize = Int where 1 <= it <= 100
type Cursor = Text where it.is_blank() or is_next(it), "must be the `next` of an earlier page"
data PageQuery is http.Query { from: Cursor = "", limit: PageSize = 50 }

// The store starts again from the first page if it's given anything but one of its cursors, and has
// no way to ask. Each is four bytes of its own and then a batch's id, in base64.
fn is_next(text: Str) -> Bool {
  decoded = codec.from_base64_exact(text, codec.base64_url_safe) else return false
  decoded.size == 4 + 32 and decoded[4..].all(c => c is '0'..='9' | 'a'..='f')
}

// Ids rise with time, so this lists the newest first.
fn list(caller: SignedIn<Text>, request: Request, query: PageQuery) -> BatchList {
  database.read(request, state => {
    viewer = access.viewer_for(caller)
    rows = state.batches.all().under(viewer.builder()).reversed()
    page = rows.page(query.from, query.limit, ((_, id), stored) => {
      views.summary(id, try access.read_batch(viewer, stored))
    })

    BatchList { batches: page.items, next: page.next }
  })
}

fn show(caller: SignedIn<Text>, request: Request, id: Str) -> BatchView {
  database.read(
    request,
    state => views.whole(id, access.batch(state, access.viewer_for(caller), id)),
  )
}

fn download(caller: SignedIn<Text>, request: Request, id: Str) -> Response {
  database.read(request, state => {
    batch = access.batch(state, access.viewer_for(caller), id)
    sheets.download("batch-{id}.csv", sheet.of(batch.bins))
  })
}

fn delete(caller: SignedIn<Text>, request: Request, id: Str) -> Response {
  database.write(request, caller, (state, tx) => {
    writer = access.writer_for(tx)
    chains.check_is_last(state, writer, id)
    state.batches.remove(writer.key(id))
    http.empty(204)
  })
}
