// A service that turns a garment factory's finished counts into packing lists.

import cores
import settings
import system
import server/auth
import server/config
import server/http
import server/members
import server/saved_state
import ./access { Role, chief_admin_rank }
import ./accounts
import ./buyer_routes
import ./list_routes
import ./order_routes
import ./plan_routes
import ./state { database }

// Room for an order of thousands of combinations, whose list can take a second or more to pack.
const large_orders = http.Options { max_body: 2_000_000, cpu: 15s }

fn add_routes(edit router: http.Router<Text>) {
  accounts.add_routes(edit router)
  router.with(large_orders, group => {
    buyer_routes.add_routes(edit group)
    order_routes.add_routes(edit group)
    plan_routes.add_routes(edit group)
    list_routes.add_routes(edit group)
  })

  router.health("/healthz", () => true)
}

fn sign_in(request: http.SignInRequest) -> auth.SignIn<Text> {
  members.identify_caller(request, database.members())
}

// HOSTS lists the names that the server answers to, and DATA is the folder for its data.
pub fn main() {
  system.private_file_modes()  // so that this machine's other users can't read what it saves
  host = settings.host("HOST") else "127.0.0.1"
  port = settings.port("PORT") else 8080

  http_config = http.Config {
    max_body: 65_536,
    staff_role: Role.admin.rank,
    logged_params: ["id"],  // The log shows each write's :id, so it mustn't be a secret.
  }

  // Check the settings first, since opening the data may upgrade it, and that can't be undone.
  http_config.validate(host)
  with saved_state.Store = database.open() {
    members.add_admin_from_env("ADMIN_NAME", "ADMIN_PASSWORD", database, chief_admin_rank)

    // Up to four cores serve requests. They share what's provided above, and each has its own
    // copy of anything that's created inside this call.
    cores.each(config.core_count(port), _ => {
      http.serve(
        host,
        port,
        http_config,
        sign_in,
        http.coded_errors,
        add_routes,
        store: database.upkeep(),
      )
    })
  }
}
