// The routes for each builder's batches.
import error
import json { Json }
import multipart
import server/http { Created, Reply, Request, Response, SignedIn }
import server/private_rows { Private }
import server/verbs { Verbs }
import ./access
import ./state { Batch, BatchName, database }

pub fn add_routes(edit router: http.Router<Text>) { router.write("POST /batches", create) }

data Summary is Json { id: Text, name: Text, created_at: Moment }

fn create(caller: SignedIn<Text>, request: Request, form: multipart.Form) -> Response {
  sent_name = BatchName.of(form.fields.get("name") else "")
  name = error.check_field("name", sent_name, "must have at most 200 characters")

  database.write(request, caller, (state, tx) => {
    id = tx.new_id()
    batch = Batch { name, created_at: tx.now }
    state.batches.insert(access.writer_for(tx).key(id), Private(tx.user_id, batch))
    Created(Summary { id, name, created_at: tx.now }).respond()
  })
}
