// Turns inspectors' defect lists into jobs for building trades, in the order that they can be done.
//
// The planner is plain values, and uses no port:
// - sequence.stet orders the work on one surface. Its parts are surface.stet for what's recorded,
//   drying.stet, corrections.stet, and the proofs in progress.stet.
// - schedule.stet decides what may start in a room. Its parts are room_work.stet for what the crew
//   does, room_surfaces.stet for a manager's changes, legacy_paint.stet for older data, and the
//   proofs in dust_and_paint.stet.
// - forecast.stet plays a room forward by those rules, within the working time of hours.stet. Its
//   proofs are in followable.stet.
//
// Around it, state.stet has the stored data, access.stet says who may do what, and `add_routes`
// below names the modules of routes. NOTES.md lists the rules.

import cores
import settings
import system
import server/account
import server/auth
import server/config
import server/http
import server/members
import server/private_rows
import server/saved_state { Database }
import ./access
import ./accounts
import ./defects
import ./forecast_routes
import ./holdups
import ./jobs
import ./join_code { JoinCode }
import ./rooms
import ./schedule { Room }
import ./sites
import ./state { database }

// Nobody gets an account unless the join code admits them.
claim before members.sign_up_by_name(_, _) inside accounts.join { JoinCode.admits returned true }
claim never uses members.sign_up_by_name except [accounts.join]
claim never uses account.sign_up_with_rules except [members.sign_up_by_name]
claim never uses members.add_account except [members.sign_up_by_name]
claim never uses members.sign_up_as_guest
claim never uses members.sign_up_with_identity
claim never uses members.add_admin_from_env_with

// A site's rows can only be read for a member of its crew.
claim never uses private_rows.read_as except [access.admit]

// A repeat of a write is checked against the caller's seat too. Withholding their stored replies
// instead would let one site's manager do so on every site.
claim never uses Database.write except [access.write, sites.create]
claim never uses saved_state.Tx.withhold_stored_responses

// Each change to a room is made for someone who has just been admitted to do that.
claim before Room.add_surface(_, _, _, _) inside Database.write {
  access.admit(action: :manage) returned _
}

claim before Room.correct_surface(_, _, _, _, _, _) inside Database.write {
  access.admit(action: :manage) returned _
}

claim before Room.move_surface(_, _, _, _, _) inside Database.write {
  access.admit(action: :manage) returned _
}

claim before Room.log_defect(_, _, _, _) inside Database.write {
  access.admit(action: :log_defects) returned _
}

claim before Room.withdraw_defect(_, _, _) inside Database.write {
  access.admit(action: :log_defects) returned _
}

claim before Room.inspect(_, _, _, _) inside Database.write {
  access.admit(action: :inspect) returned _
}

claim before Room.accept(_, _, by, trades, _) inside Database.write {
  any access.admit(_, _, _, action) returned viewer {
    action is :do_jobs and by == viewer.id and identical(trades, viewer.trades)
  }
}

claim before Room.finish(_, _, by, _) inside Database.write {
  any access.admit(_, _, _, action) returned viewer { action is :do_jobs and by == viewer.id }
}

claim before Room.give_back(room, job, _, _) inside Database.write {
  access.admit(action: :give_back) returned _
    and any access.Viewer.check_may_give_back(_, checked, id) returned _ {
      identical(checked, room) and id == job
    }
}

// No other route can put an empty room in place of one that has defects.
claim never uses Room.new except [rooms.create]

fn add_routes(edit router: http.Router<Text>) {
  accounts.add_routes(edit router)
  sites.add_routes(edit router)
  rooms.add_routes(edit router)
  defects.add_routes(edit router)
  jobs.add_routes(edit router)
  holdups.add_routes(edit router)
  forecast_routes.add_routes(edit router)
  router.health("/healthz", () => true)
}

fn sign_in(request: http.SignInRequest) -> auth.SignIn<Text> {
  members.identify_caller(request, database.members())
}

// HOSTS lists the names that the server answers to, DATA is the folder for its data, and JOIN_CODE
// is what people need to sign up.
fn main() {
  system.private_file_modes()  // so that this machine's other users can't read what it saves
  host = settings.host("HOST") else "127.0.0.1"
  port = settings.port("PORT") else 8080

  http_config = http.Config { max_body: 65_536, logged_params: ["site", "room", "job"] }

  // Check the settings first, since opening the data may upgrade it, and that can't be undone.
  http_config.validate(host)
  code = join_code.from_settings()
  with settings.Given = settings.give(code), saved_state.Store = database.open() {
    cores.each(config.core_count(port), _ => {
      http.serve(
        host,
        port,
        http_config,
        sign_in,
        http.coded_errors,
        add_routes,
        store: database.upkeep(),
      )
    })
  }
}
