// Who may do what. Handlers look inside rows only through a Viewer, and don't test roles
// themselves.
import error
import server/http { Request, Response, SignedIn }
import server/private_rows { Private, Reader }
import server/saved_state
import ./forecast { Slot }
import ./names { NameSet }
import ./schedule { Job, Refusal, Room }
import ./state { database, Key, Role, State }

pub type Action = look | manage | log_defects | inspect | do_jobs | give_back

table may(role: Role, action: Action) -> Bool {
  _              | :look                                 => true
  :manager       | :manage or :log_defects or :give_back => true
  :inspector     | :log_defects or :inspect              => true
  :subcontractor | :do_jobs or :give_back                => true
  _              | _                                     => false
}

// Nobody passes work in the role that did it, and only a manager describes a site.
claim every role: Role {
  may(role, :inspect) == (role is :inspector)
    and may(role, :do_jobs) == (role is :subcontractor)
    and may(role, :manage) == (role is :manager)
    and may(role, :log_defects) == (role is not :subcontractor)
    and may(role, :give_back) == (role is not :inspector)
}

// A member of one site's crew, who has been allowed an action there.
pub check Viewer { reader: Reader, pub readonly id: Text, role: Role, pub readonly trades: NameSet }

// A site that the caller isn't on gets 404, as if it didn't exist.
pub fn admit(state: State, caller: SignedIn<Text>, site: Str, action: Action) -> Viewer {
  claim if succeeds {
    result.reader.owner == site
      and result.id == caller.id
      and state.seats.row((site, caller.id)) is some(row)
      and row.read(result.reader)?.role == result.role
      and may(result.role, action)
  }

  // So the refusal says nothing of whether the site exists, or what's on it.
  claim if state.seats.row((site, caller.id)) is none { fails error.Error { status: 404, .. } }

  stored = error.found(state.seats.get((site, caller.id)))
  reader = private_rows.read_as(site)
  seat = copy error.found(stored.read(reader))
  if not may(seat.role, action) { fail error.forbidden("your role doesn't allow that") }
  Viewer { reader, id: caller.id, role: seat.role, trades: NameSet(seat.trades) }
}

// For what a member may do about themselves, and a manager about anyone.
pub fn admit_as_self_or_manager(
  state: State,
  caller: SignedIn<Text>,
  site: Str,
  member: Str,
) -> Viewer {
  admit(state, caller, site, if member == caller.id { :look } else { :manage })
}

// Makes a route's change to a site. A repeated idempotency key skips the change, and so its call of
// `admit`. This keeps the stored reply from someone who has since left the crew.
pub inline fn write(
  request: Request,
  caller: SignedIn<Text>,
  site: Str,
  change: saved_state.Edit<State, Response>,
) -> Response {
  _ = admit(database.state().value, caller, site, :look)
  database.write(request, caller, change)
}

pub fn Viewer.site(self) -> Str { @reader.owner }

pub fn Viewer.key(self, id: Str) -> Key { (@site(), id) }

pub fn Viewer.role_name(self) -> Str { @role.name }

// Whether a job belongs on this viewer's list. A manager's has all that's on offer or accepted.
pub fn Viewer.is_concerned_with(self, room: Room, job: Job) -> Bool {
  is_offered = job.status is :ready
  holder = room.booking(job.id)?.by
  match @role {
    :manager => is_offered or holder is not none
    :inspector => is_offered and job.task.step is :inspect(_)
    :subcontractor => (is_offered and job.is_for(@trades)) or holder == @id
  }
}

// Whether a job belongs in this viewer's forecast of the site.
pub fn Viewer.looks_ahead_to(self, slot: Slot) -> Bool {
  match (@role, slot.holder) {
    (:manager, _) => true
    (:inspector, _) => slot.task.step is :inspect(_)
    (:subcontractor, some(holder)) => holder == @id
    (:subcontractor, none) => slot.trade is some(trade) and @trades.has(trade)
  }
}

// Whether that forecast has every room that isn't clear, even one with no jobs to show.
pub fn Viewer.follows_every_room(self) -> Bool { @role is :manager }

// A manager may take back anyone's job, as when its subcontractor has left the site.
pub fn Viewer.check_may_give_back(self, room: Room, job_id: Str) {
  claim if succeeds and room.booking(job_id) is some(held) { held.by == @id or @role is :manager }

  if room.booking(job_id) is some(booking) and booking.by != @id and @role is not :manager {
    fail Refusal.not_yours
  }
}

// Looks inside a row that was found under this viewer's site.
pub fn Viewer.read<T>(self, stored: Private<T>) -> read T {
  stored.read(@reader) else panic("the row belongs to another site")
}
