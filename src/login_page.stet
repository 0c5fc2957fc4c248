// The officer's login form, which is also the reply to a page that needs a login.
import server/http { Response }
import ./layout

pub fn show(status: u16, problem: Str = "") -> Response {
  layout.respond(
    status,
    "Officer's login",
    """
      <h1>Officer's login</h1>
      <p class="bad">{problem}</p>
      <form method="post" action="/login">
      <p><label>Name <input name="name" autocomplete="username" required></label></p>
      <p><label>Password <input name="password" type="password" autocomplete="current-password" required></label></p>
      <p><button>Log in</button></p>
      </form>
      """,
  )
}
