// Log Loads by Sample: turns truck weights into timber volume, yard stock and haulers' pay. Any
// number of copies can share the database. NOTES.md lists the rules that must always hold.

import cores
import keys
import settings
import system
import server/config
import server/db { Db }
import server/http
import ./access { Login, Role }
import ./accounts
import ./database
import ./earnings
import ./statements
import ./pay_runs
import ./corrections
import ./withdrawals
import ./stock
import ./samples
import ./weighing
import ./loads
import ./piles
import ./groups
import ./seasons

// No change reads the yard's tables before it has its turn, when what it read could still go stale.
// A transaction that's run again repeats its first try, so the claim is about that one.
claim before access.take_turn(_, _) inside db.change {
  access.take_turn called
    or (access.seasons never called
      and access.groups never called
      and access.piles never called
      and access.loads_seen_by never called
      and access.Payee.loads never called
      and access.counted_loads never called
      and access.withdrawals never called
      and access.corrections never called
      and access.all_statements never called
      and access.statement_lines never called)
}

// Nothing but the weighing of a load draws a selection or saves a weight.
claim never uses weighing.draw except [weighing.weigh_load, weighing.weigh_in]
claim never uses weighing.save_weight except [weighing.weigh_load]
claim never uses weighing.save_gross except [weighing.weigh_in]
claim never uses weighing.save_tare except [weighing.weigh_out]

fn add_routes(edit router: http.Router<Login>) {
  accounts.add_routes(edit router)
  seasons.add_routes(edit router)
  groups.add_routes(edit router)
  piles.add_routes(edit router)
  loads.add_routes(edit router)
  weighing.add_routes(edit router)
  samples.add_routes(edit router)
  stock.add_routes(edit router)
  withdrawals.add_routes(edit router)
  corrections.add_routes(edit router)
  pay_runs.add_routes(edit router)
  statements.add_routes(edit router)
  earnings.add_routes(edit router)
  router.health("/healthz", () => true)
}

// HOSTS lists the names that the server answers to, and DATABASE_URL names the database.
pub fn main() {
  system.private_file_modes()  // so that this machine's other users can't read what it saves
  host = settings.host("HOST") else "127.0.0.1"
  port = settings.port("PORT") else 8080
  admin_token = Keys.get("ADMIN_TOKEN") else fail config.invalid("ADMIN_TOKEN", "it isn't set")
  if not keys.has_min_size(admin_token, 16) {
    fail config.invalid("ADMIN_TOKEN", "it's under 16 bytes, so it could be guessed")
  }

  http_config = http.Config { max_body: 65_536, staff_role: Int(Role.manager) }

  // Check the settings first, since a migration can't be undone.
  http_config.validate(host)

  // Changes wait for one lock, in access.take_turn. If they were serializable instead, a busy scale
  // could make a pay run start over again and again.
  var opened = db.open_from_settings(db.all_read_committed())
  opened.migrate<database.Migrations>()

  cores.each(config.core_count(port), _ => {
    with Db = opened {
      http.serve(
        host,
        port,
        http_config,
        request => access.sign_in(request, admin_token),
        http.json_errors,
        add_routes,
      )
    }
  })
}
