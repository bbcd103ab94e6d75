// The routes for weddings.
import json { Json }
import server/http { Created, Reply, Request, Response, SignedIn }
import server/private_rows { Private }
import server/verbs { Verbs }
import ./state { database, Name, Wedding }

pub fn add_routes(edit router: http.Router<Text>) { router.write("POST /weddings", create) }

data NewWedding is Json { name: Name }
data WeddingView is Json { id: Text, name: Text }

fn create(caller: SignedIn<Text>, request: Request, new: NewWedding) -> Response {
  database.write(request, caller, (state, tx) => {
    id = tx.new_id()
    state.weddings.insert(id, Private(id, Wedding { name: new.name }))
    Created(WeddingView { id, name: new.name }).respond()
  })
}
