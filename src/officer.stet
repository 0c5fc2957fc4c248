// The range safety officer's account. It's the only one, and nobody can sign up.
import settings
import server/account
import server/auth
import server/http { Anyone, NoLimit, Request, Response, SignedIn }
import server/members
import server/rules
import server/verbs { Verbs }
import ./access { officer_role }
import ./login_page
import ./state { database }

pub fn add_routes(edit router: http.Router<Text>) {
  router.read("GET /login", (_: Anyone) => login_page.show(200))
  router.with(members.slow, group => group.write("POST /login", log_in))
  router.write("POST /logout", log_out)
}

// Makes `name` the only officer, and OFFICER_PASSWORD their only password if it's set.
pub fn appoint(name: Str) {
  if database.members().any_by_name(name) is none {
    members.add_admin_from_env("OFFICER_NAME", "OFFICER_PASSWORD", database, role: officer_role)
  }

  officer = database.members().any_by_name(name)
    else fail settings.invalid("OFFICER_PASSWORD", "is missing or too weak for a new officer")

  // This fails on a weak password, so it has to come before anyone is shut out.
  new_password = changed_password(database.state().password_hashes.get(officer.id))
  database.change(rules.no_caller(), (state, tx) => {
    if new_password is some(password) {
      members.set_password(
        edit tx,
        officer.id,
        password.for_login,
        members.allowed_by_app(),
        database,
      )
      state.password_hashes.put(officer.id, password.for_next_start)
    }

    for member in tx.members.list().items {
      is_officer = member.id == officer.id
      if member.disabled != is_officer { continue }
      if is_officer {
        members.enable(edit tx, member.id, members.allowed_by_app(), database)
      } else {
        members.disable(edit tx, member.id, members.allowed_by_app(), database)
      }
    }
  })
}

// Setting a password ends its owner's logins, even if it's the same one, and server/members won't
// compare one outside a login. So the next start compares with a hash of our own.
data Hashes { for_login: members.PasswordHash, for_next_start: Text }

// Returns none if OFFICER_PASSWORD is unset or empty, or is the one that `last_hash` was made from.
fn changed_password(last_hash: Text?) -> Hashes? {
  password = try settings.secret("OFFICER_PASSWORD")
  for_next_start = if last_hash is some(last) {
    try account.hash_env_password_if_changed("OFFICER_PASSWORD", account.PasswordRules {}, last)
  } else {
    account.hash_env_password("OFFICER_PASSWORD", account.PasswordRules {})
  }

  Hashes { for_login: members.hash_password(password.expose(), database), for_next_start }
}

pub fn sign_in(request: http.SignInRequest) -> auth.SignIn<Text> {
  members.identify_caller(request, database.members())
}

// server/members slows down guesses itself.
fn log_in(_: Anyone<NoLimit>, request: Request) -> Response {
  members.log_in(
    request,
    members.login_in(request, "name"),
    database,
    (_, _) => http.redirect("/desk"),
  )
}

fn log_out(caller: SignedIn<Text>, request: Request) -> Response {
  members.log_out(request, caller, database, http.redirect("/login"))
}
