// The routes for building sites, their crews and their hours.
import error
import json { Json }
import server/http { Created, Reply, Request, Response, SignedIn }
import server/private_rows { Private }
import server/verbs { Verbs }
import ./access { Viewer }
import ./hours { Hours }
import ./names { Name, NameSet }
import ./paging { Listing, Wanted, listing }
import ./state { database, Role, Seat, Site, State, Trades }

pub fn add_routes(edit router: http.Router<Text>) {
  router.write("POST /sites", create)
  router.read("GET /sites", list)
  router.write("POST /sites/:site/crew", seat_member)
  router.read("GET /sites/:site/crew", list_crew)
  router.write("DELETE /sites/:site/crew/:member", remove_member)
  router.write("PUT /sites/:site/hours", set_hours)
  router.read("GET /sites/:site/hours", show_hours)
}

pub fn find(state: State, viewer: Viewer) -> Site {
  viewer.read(state.sites.get(viewer.site()) else panic("a seat's site exists"))
}

// Who a site has to do its work.
pub data Workforce {
  subcontractors: Set<Text> = Set(),
  trades: NameSet = NameSet([]),
  has_inspector: Bool = false,
}

pub fn workforce_of(state: State, viewer: Viewer) -> Workforce {
  var workforce = Workforce {}
  for row in state.seats.all().under(viewer.site()) {
    stored = row.value()
    seat = viewer.read(stored)
    match seat.role {
      :manager => {}
      :inspector => workforce.has_inspector = true
      :subcontractor => workforce.subcontractors.add(row.key().1)
    }

    workforce.trades.extend(seat.trades)
  }

  workforce
}

data NewSite is Json { name: Name }
data SiteView is Json { id: Text, name: Text, role: Text }

fn create(caller: SignedIn<Text>, request: Request, new: NewSite) -> Response {
  database.write(request, caller, (state, tx) => {
    id = tx.new_id()
    state.sites.insert(id, Private(id, Site { name: new.name, founder: tx.user_id }))
    state.seats.insert((id, tx.user_id), Private(id, Seat { role: :manager }))
    Created(SiteView { id, name: new.name, role: Role.manager.name }).respond()
  })
}

fn list(caller: SignedIn<Text>, request: Request, wanted: Wanted) -> Listing<SiteView> {
  database.read(request, state => {
    seats = state.seats.all_with_key(it => it.member, caller.id)
    listing(seats.page(wanted.from, wanted.limit, ((id, _), _) => {
      viewer = access.admit(state, caller, id, :look)
      SiteView { id, name: find(state, viewer).name, role: viewer.role_name() }
    }))
  })
}

data NewSeat is Json { name: Name, role: Role, trades: Trades = [] }
data SeatView is Json { id: Text, name: Text, role: Role, trades: List<Name> }

// Adds a member to the crew by their user name, or changes their role and trades.
fn seat_member(caller: SignedIn<Text>, request: Request, site: Str, new: NewSeat) -> Response {
  access.write(request, caller, site, (state, tx) => {
    viewer = access.admit(state, caller, site, :manage)
    error.check(
      (new.role is :subcontractor) != new.trades.is_empty(),
      "a subcontractor needs a trade, and other roles have none",
    )

    // An email address is just a name here. Nobody confirms one, so `by_name` would never find it.
    member = error.check_field("name", tx.members.any_by_name(new.name), "hasn't signed up")
    seat = Seat { role: new.role, trades: new.trades }
    state.seats.put(viewer.key(member.id), Private(site, seat))
    view = SeatView { id: member.id, name: member.name, role: new.role, trades: new.trades }
    http.json_of(200, view)
  })
}

fn list_crew(
  caller: SignedIn<Text>,
  request: Request,
  site: Str,
  wanted: Wanted,
) -> Listing<SeatView> {
  members = database.members()
  database.read(request, state => {
    viewer = access.admit(state, caller, site, :look)
    listing(state.seats.all().under(site).page(wanted.from, wanted.limit, ((_, id), stored) => {
      Seat { role, trades } = viewer.read(stored)
      member = try members.get(id)  // They may have signed up since `members` was read.
      SeatView { id, name: member.name, role, trades }
    }))
  })
}

// Jobs that they had accepted stay booked, since the work may have begun.
fn remove_member(caller: SignedIn<Text>, request: Request, site: Str, member: Str) -> Response {
  access.write(request, caller, site, (state, _) => {
    viewer = access.admit_as_self_or_manager(state, caller, site, member)
    if not state.seats.has(viewer.key(member)) { fail error.not_found() }
    state.seats.remove(viewer.key(member))
    http.empty(204)
  })
}

fn set_hours(caller: SignedIn<Text>, request: Request, site: Str, hours: Hours) -> Response {
  access.write(request, caller, site, (state, _) => {
    viewer = access.admit(state, caller, site, :manage)
    state.sites.put(site, Private(site, Site { ..find(state, viewer), hours }))
    http.json_of(200, hours)
  })
}

fn show_hours(caller: SignedIn<Text>, request: Request, site: Str) -> Hours {
  database.read(request, state => find(state, access.admit(state, caller, site, :look)).hours)
}
