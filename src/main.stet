// A server that checks hobby rockets' motor clusters and staging, and keeps their flight cards.
// NOTES.md lists the rules that must always hold, and README.md says what checks each of them.

import cores
import settings
import system
import zone
import server/config
import server/http
import server/members
import server/saved_state
import ./access
import ./api
import ./card_page
import ./desk
import ./entry_form
import ./launch_api
import ./launch_forms
import ./launch_log
import ./limits_form
import ./officer
import ./privacy
import ./refusals
import ./state { database }

fn add_routes(edit router: http.Router<Text>) {
  api.add_routes(edit router)
  card_page.add_routes(edit router)
  desk.add_routes(edit router)
  entry_form.add_routes(edit router)
  launch_api.add_routes(edit router)
  launch_forms.add_routes(edit router)
  launch_log.add_routes(edit router)
  limits_form.add_routes(edit router)
  officer.add_routes(edit router)
  router.health("/healthz", () => true)
}

fn main() {
  system.private_file_modes()
  host = settings.host("HOST") else "127.0.0.1"
  port = settings.port("PORT") else 8080
  officer_name = Env.get("OFFICER_NAME") else fail settings.invalid("OFFICER_NAME", "is required")
  club_zone = zone.local(system.time_zone())

  // The largest rocket fits, with a long name on each motor.
  http_config = http.Config { max_body: 512 << 10, staff_role: access.officer_role }
  member_options = members.Options { token_transport: :cookie, lifetime: 24h }

  // Check the settings first, since opening the data may upgrade it, and that can't be undone.
  http_config.validate(host)
  with saved_state.Store = database.open(saved_state.Options { members: member_options }),
      settings.Given = settings.give(club_zone) {
    officer.appoint(officer_name)
    cores.each(config.core_count(port), _ => {
      http.serve(
        host,
        port,
        http_config,
        officer.sign_in,
        refusals.respond,
        add_routes,
        store: database.upkeep(),
      )
    })
  }
}
