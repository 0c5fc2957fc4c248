// The range safety officer's account. It's the only one, and nobody can sign up.
import settings
import server/auth
import server/http { Anyone, NoLimit, Request, Response, SignedIn }
import server/members
import server/rules
import server/verbs { Verbs }
import ./access { officer_role }
import ./layout
import ./state { database }

pub fn add_routes(edit router: http.Router<Text>) {
  router.read("GET /login", (_: Anyone) => layout.login_page(200))
  router.with(members.slow, group => group.write("POST /login", log_in))
  router.write("POST /logout", log_out)
}

// Creates the account that the settings name, if it's new, and shuts out every earlier officer.
pub fn appoint(name: Str) {
  members.add_admin_from_env("OFFICER_NAME", "OFFICER_PASSWORD", database, role: officer_role)
  officer = database.members().any_by_name(name)
    else fail settings.invalid("OFFICER_PASSWORD", "is missing or too weak for a new officer")

  for member in database.members().list().items {
    is_officer = member.id == officer.id
    if member.disabled != is_officer { continue }
    database.change(rules.no_caller(), (_, tx) => {
      if is_officer {
        members.enable(edit tx, member.id, members.allowed_by_app(), database)
      } else {
        members.disable(edit tx, member.id, members.allowed_by_app(), database)
      }
    })
  }
}

pub fn sign_in(request: http.SignInRequest) -> auth.SignIn<Text> {
  members.identify_caller(request, database.members())
}

// server/members slows down guesses itself.
fn log_in(_: Anyone<NoLimit>, request: Request) -> Response {
  members.log_in(
    request,
    members.login_in(request, "name"),
    database,
    (_, _) => http.redirect("/desk"),
  )
}

fn log_out(caller: SignedIn<Text>, request: Request) -> Response {
  members.log_out(request, caller, database, http.redirect("/login"))
}
