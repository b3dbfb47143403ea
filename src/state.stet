// The stored data, and the rules that every change to it has to pass.
import json { Json }
import server/private_rows { Private }
import server/saved_state { Tx }
import server/store { InMemory, Index, Table }
import ./hours { Hours, all_hours }
import ./names { Name }
import ./schedule { Room }

pub data Site { name: Name, founder: Text, hours: Hours = all_hours }

pub type Role = manager | inspector | subcontractor
pub type Trades = List<Name> where it.size <= 50

// A member's place on a site's crew. Only a subcontractor has trades.
pub data Seat { role: Role, trades: Trades = [] }

pub type Remark = Text
  where not it.is_blank() and it.char_count() <= 1_000,
    "must have 1 to 1,000 characters, and not be blank"

pub data Inspection is Json { passed: Bool, note: Remark?, by: Text, at: Moment }

// What was written about a defect. Its room holds only what the order of work depends on, since the
// whole room is saved again at every change.
pub data Report {
  surface: Text,
  layer: Name,
  description: Remark,
  logged_by: Text,
  logged_at: Moment,
  last_inspection: Inspection? = none,
  withdrawn_by: Text? = none,
}

// The key of most rows: a site's id, and then that of the member or thing on it.
pub type Key = (Text, Text)

pub data SiteIndexes { founder: Index<Text> }

pub SiteIndexes is store.Indexes<Text, Private<Site>> {
  fn add_keys(edit self, _id: Text, site: Private<Site>) {
    @founder.add(site.read_for_index(@founder).founder)
  }
}

pub data SeatIndexes { member: Index<Text>, managed_site: Index<Text> }

pub SeatIndexes is store.Indexes<Key, Private<Seat>> {
  fn add_keys(edit self, key: Key, seat: Private<Seat>) {
    @member.add(key.1)
    if seat.read_for_index(@managed_site).role is :manager { @managed_site.add(key.0) }
  }
}

// Names are unique on a site, since two records of one room wouldn't keep its dust and paint apart.
pub data RoomIndexes { name: Index<Key> }

pub RoomIndexes is store.Indexes<Key, Private<Room>> {
  fn add_keys(edit self, key: Key, room: Private<Room>) {
    @name.add_unique((key.0, names.key(room.read_for_index(@name).name)))
  }
}

// A report doesn't name its room, so that a surface can move without rewriting its reports. It may
// have more of them than one change can save.
pub data ReportIndexes { surface: Index<Key> }

pub ReportIndexes is store.Indexes<Key, Private<Report>> {
  fn add_keys(edit self, key: Key, report: Private<Report>) {
    @surface.add((key.0, report.read_for_index(@surface).surface))
  }
}

// A `Private` row is owned by its site, and can only be read through access.stet.
pub type State {
  pub sites: Table<Text, Private<Site>, InMemory, SiteIndexes> = Table(),
  pub seats: Table<Key, Private<Seat>, InMemory, SeatIndexes> = Table(),
  pub rooms: Table<Key, Private<Room>, InMemory, RoomIndexes> = Table(),
  pub reports: Table<Key, Private<Report>, InMemory, ReportIndexes> = Table(),
}

pub State is store.Tables { reports as store.key_version(2, by: without_room) }

// Earlier releases kept a report under its site, room and defect.
fn without_room(key: (Text, Text, Text)) -> Key? { (key.0, key.2) }

pub const database = saved_state.Database<State>.new()

fn State.has_on_crew(self, site: Str, member: Str) -> Bool { @seats.has((site, member)) }

fn State.is_managed_by(self, site: Str, member: Str) -> Bool {
  @seats.all_with_key(it => it.managed_site, site).keys().any(key => key.1 == member)
}

pub State is saved_state.Stored {
  keeps_members = true

  fn rules(before: State, after: State, edit tx: Tx) {
    // A new table won't compile until it's listed here.
    State { sites, seats, rooms, reports } = after

    owned = sites.all_changes(before.sites, (site, _, row) => is_owned_by(row, site))
      and seats.all_changes(before.seats, ((site, _), _, row) => is_owned_by(row, site))
      and rooms.all_changes(before.rooms, ((site, _), _, row) => is_owned_by(row, site))
      and reports.all_changes(before.reports, ((site, _), _, row) => is_owned_by(row, site))
    tx.guard_rule("a row is owned by the site that it's kept under", owned)

    by_manager = seats.all_changes(before.seats, ((site, member), _, seat) => {
      is_founding = not before.sites.has(site)
      before.is_managed_by(site, tx.user_id)
        or (member == tx.user_id and (is_founding or seat is none))
    })

    tx.guard_rule("only a manager changes the crew, though anyone may leave it", by_manager)

    set_by_manager = sites.all_changes(before.sites, (site, _, _) => {
      not before.sites.has(site) or before.is_managed_by(site, tx.user_id)
    })

    tx.guard_rule("only a manager changes a site's hours", set_by_manager)

    by_crew = rooms.all_changes(
      before.rooms,
      ((site, _), _, _) => before.has_on_crew(site, tx.user_id),
    )
      and reports.all_changes(
        before.reports,
        ((site, _), _, _) => before.has_on_crew(site, tx.user_id),
      )
    tx.guard_rule("only its crew changes a site", by_crew)

    // Requests may break the rest, so they have messages, which are sent with a 409.
    managed = seats.all_changes(before.seats, ((site, _), _, _) => {
      seats.count_by(it => it.managed_site, site) > 0
    })

    tx.guard_rule("a site has a manager", managed, message: "A site has to keep a manager.")

    tx.guard_rule(
      "sites are within the quota",
      sites.count_by(it => it.founder, tx.user_id) <= 1_000,
      message: "A member can start at most 1,000 sites.",
    )

    tx.guard_rule(
      "crews are within the quota",
      seats.all_changes(before.seats, ((site, _), _, _) => seats.count_under(site) <= 1_000),
      message: "A site can have at most 1,000 people.",
    )

    tx.guard_rule(
      "rooms are within the quota",
      rooms.all_changes(before.rooms, ((site, _), _, _) => rooms.count_under(site) <= 5_000),
      message: "A site can have at most 5,000 rooms.",
    )

    tx.guard_rule(
      "defects are within the quota",
      reports.all_changes(
        before.reports,
        ((site, _), _, _) => reports.count_under(site) <= 100_000,
      ),
      message: "A site can have at most 100,000 defects.",
    )
  }
}

fn is_owned_by<T>(row: Private<T>?, site: Str) -> Bool {
  if row is some(stored) { stored.owner == site } else { true }
}
