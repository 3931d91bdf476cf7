// An HTTP service that finds motor, gearbox and brake combinations for escalators. Any number of
// copies can share the database. NOTES.md lists the rules that must always hold, and README.md says
// what checks each one.

import cores
import keys
import settings
import system
import server/config
import server/db { Db }
import server/http
import ./access { Role }
import ./accounts
import ./approvals
import ./coefficients
import ./database
import ./failing_approvals
import ./options
import ./orders
import ./parts
import ./previews
import ./removals
import ./reports

// The claims on `approve` would say nothing of another route that wrote an approval.
claim never uses access.approvals_for except [approvals.approve, approvals.withdraw]

// No other route can withdraw, revise or remove, and so skip the test of what its sender saw.
claim never uses approvals.withdraw except [approvals.withdraw_approval, approvals.replace_approval]
claim never uses access.parts_for except [parts.add_part, parts.revise, removals.remove]
claim never uses access.coefficient_revisions_for except [coefficients.revise]

// The database only lets a revision be deleted once its part's removal is on record.
claim never uses access.removed_parts_for except [removals.remove]

// Whichever route completes an order has found that its approved parts pass, in that transaction.
claim never uses access.orders_for except [orders.add_order, orders.change_duty, orders.close]

claim before orders.close(_, _, order, status) inside db.change {
  status is not :completed or approvals.was_judged(order, true)
}

fn add_routes(edit router: http.Router<Text>) {
  accounts.add_routes(edit router)
  coefficients.add_routes(edit router)
  parts.add_routes(edit router)
  orders.add_routes(edit router)
  options.add_routes(edit router)
  approvals.add_routes(edit router)
  reports.add_routes(edit router)
  failing_approvals.add_routes(edit router)
  previews.add_routes(edit router)
  router.health("/healthz", () => true)
}

// HOSTS lists the names that the server answers to, and DATABASE_URL names the database.
fn main() {
  system.private_file_modes()  // so that this machine's other users can't read what it saves
  host = settings.host("HOST") else "127.0.0.1"
  port = settings.port("PORT") else 8080
  admin_token = Keys.get("ADMIN_TOKEN") else fail config.invalid("ADMIN_TOKEN", "it isn't set")
  if not keys.has_min_size(admin_token, 16) {
    fail config.invalid("ADMIN_TOKEN", "it's under 16 bytes, so it could be guessed")
  }

  http_config = http.Config { max_body: 65_536, staff_role: Int(Role.admin) }

  // Check the settings first, since a migration can't be undone.
  http_config.validate(host)

  // Transactions behave as if they ran one at a time, across all copies of the server. So what a
  // handler has checked is still true when it commits.
  var opened = db.open_from_settings(db.all_serializable())
  opened.migrate<database.Migrations>()

  // Up to four cores serve requests. They share what's created above, and the database's
  // connections.
  cores.each(config.core_count(port), _ => {
    with Db = opened {
      http.serve(
        host,
        port,
        http_config,
        request => access.sign_in(request, admin_token),
        http.json_errors,
        add_routes,
      )
    }
  })
}
