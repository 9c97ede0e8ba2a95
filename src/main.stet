// A service that reprices a shop's catalog in bulk. NOTES.md lists the rules that must always hold.
import cores
import settings
import system
import server/auth
import server/config
import server/http
import server/members
import server/saved_state
import ./access { Role }
import ./accounts
import ./catalog_routes
import ./policy_routes
import ./repricing_routes
import ./review
import ./review_routes
import ./state { database }
import ./undo

// `State.rules` lets the catalog change in just three ways, and only their own routes take them.
claim never uses state.State.edit_by_hand except [catalog_routes.save, catalog_routes.delete]
claim never uses review.accept except [review_routes.accept]
claim never uses undo.undo except [review_routes.undo_proposal]

fn add_routes(edit router: http.Router<Text>) {
  accounts.add_routes(edit router)
  policy_routes.add_routes(edit router)
  catalog_routes.add_routes(edit router)
  repricing_routes.add_routes(edit router)
  review_routes.add_routes(edit router)
  router.health("/healthz", () => true)
}

fn sign_in(request: http.SignInRequest) -> auth.SignIn<Text> {
  members.identify_caller(request, database.members())
}

fn main() {
  system.private_file_modes()  // so that this machine's other users can't read what it saves
  host = settings.host("HOST") else "127.0.0.1"
  port = settings.port("PORT") else 8080
  http_config = http.Config { max_body: 1 << 20, staff_role: Role.admin.rank }

  // Check the settings first, since opening the data may upgrade it, and that can't be undone.
  http_config.validate(host)
  with saved_state.Store = database.open() {
    members.add_admin_from_env("ADMIN_NAME", "ADMIN_PASSWORD", database, Role.owner.rank)
    cores.each(config.core_count(port), _ => {
      http.serve(
        host,
        port,
        http_config,
        sign_in,
        http.coded_errors,
        add_routes,
        store: database.upkeep(),
      )
    })
  }
}
