// Tests of the whole server, on a simulated network, disk and clock. They find each route by
// themselves. If one can't make a route work, have `set_up_customer` send it a request that does.
import server/access_test { Customer }
import server/request_search
import server/scenarios
import ./helpers { log_in, sign_up, with_server }

with scenarios

fn set_up_customer(name: Str) -> Customer {
  (owner, spare) = (sign_up(name), log_in(name))
  Customer { people: [owner], leavers: [(spare, spare.new_request("POST", "/logout", ""))] }
}

test "each route keeps sites apart" {
  set_time_limit(5m)
  access_test.run(with_server, set_up_customer)
}

test "no sequence of requests breaks a rule or causes a panic" (seed: request_search.Seed) {
  request_search.run(with_server, seed, set_up_customer)
}
