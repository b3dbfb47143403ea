// The routes for building sites.
import json { Json }
import server/http { Created, Reply, Request, Response, SignedIn }
import server/private_rows { Private }
import server/verbs { Verbs }
import ./names { Name }
import ./state { database, Site }

pub fn add_routes(edit router: http.Router<Text>) { router.write("POST /sites", create) }

data NewSite is Json { name: Name }
data SiteView is Json { id: Text, name: Text }

fn create(caller: SignedIn<Text>, request: Request, new: NewSite) -> Response {
  database.write(request, caller, (state, tx) => {
    id = tx.new_id()
    state.sites.insert(id, Private(id, Site { name: new.name }))
    Created(SiteView { id, name: new.name }).respond()
  })
}
