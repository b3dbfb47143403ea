import server/scenarios { anonymous, kill, start }
import ./helpers { sign_up, with_server }

with scenarios

test "a site is made once for each idempotency key, even across a crash" {
  with_server(() => {
    ann = sign_up("ann").with_header("idempotency-key", "k")
    id = ann.post("/sites", `{"name":"Mill Lane"}`).text_at("id")
    kill()
    start([])
    expect ann.post("/sites", `{"name":"Mill Lane"}`).text_at("id") == id
  })
}

test "a site needs a name and a member" {
  with_server(() => {
    expect sign_up("ann").post("/sites", `{"name":" "}`).status() == 400
    expect anonymous().post("/sites", `{"name":"Mill Lane"}`).status() == 401
  })
}
