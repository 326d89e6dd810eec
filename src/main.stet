// An HTTP service that computes employers' experience mods. NOTES.md lists what must always hold.

import cores
import settings
import system
import server/auth
import server/config
import server/http
import server/members
import server/saved_state
import ./accounts
import ./carriers
import ./claims
import ./employers
import ./health
import ./payroll
import ./plans
import ./revisions
import ./state { database }
import ./worksheet_routes

fn add_routes(edit router: http.Router<Text>) {
  accounts.add_routes(edit router)
  plans.add_routes(edit router)
  employers.add_routes(edit router)
  payroll.add_routes(edit router)
  carriers.add_routes(edit router)
  claims.add_routes(edit router)
  revisions.add_routes(edit router)
  worksheet_routes.add_routes(edit router)
  health.add_routes(edit router)
}

fn sign_in(request: http.SignInRequest) -> auth.SignIn<Text> {
  members.identify_caller(request, database.members())
}

fn new_admin_role() -> Int {
  // `settings` takes an empty value for unset, which would use up a new ADMIN_NAME on role 1.
  if Env.get("ADMIN_ROLE") == "" { fail settings.invalid("ADMIN_ROLE", "can't be empty") }
  settings.int("ADMIN_ROLE", accounts.admin_role, accounts.max_admin_role) else accounts.admin_role
}

fn main() {
  system.private_file_modes()  // so that this machine's other users can't read what it saves
  host = settings.host("HOST") else "127.0.0.1"
  port = settings.port("PORT") else 8080
  role = new_admin_role()
  http_config = http.Config {
    max_body: 65_536,
    staff_role: accounts.admin_role,
    accepts_quoted_numbers: true,
    logged_params: ["id"],
  }

  // Check the settings first, since opening the data may upgrade it, and that can't be undone.
  http_config.validate(host)
  with saved_state.Store = database.open(), health.Saving = health.SaveStatus() {
    members.add_admin_from_env("ADMIN_NAME", "ADMIN_PASSWORD", database, role)
    cores.each(config.core_count(port), _ => {
      http.serve(
        host,
        port,
        http_config,
        sign_in,
        health.errors,
        add_routes,
        store: database.upkeep(),
      )
    })
  }
}
