// What every page shares.
import error
import markup
import server/http { Request, Response }
import server/page
import ./launch { Launch }
import ./wording

const style: Html = embed "style.html"

pub fn respond(status: u16, title: Str, body: Html) -> Response {
  page.html(status, """
    <!doctype html>
    <html lang="en">
    <meta charset="utf-8">
    <meta name="viewport" content="width=device-width, initial-scale=1">
    <title>{title}</title>
    {style}
    <nav class="screen-only"><a href="/">New flight card</a> | <a href="/desk">Officer's desk</a></nav>
    <main>{body}</main>
    </html>
    """)
}

pub fn launch_box(shown: Launch?) -> Html {
  launch = shown else return ""
  "<p class='box'>Launch: <b>{launch.name}</b><br>Limits: {wording.limits(launch.limits)}</p>"
}

pub fn login_page(status: u16, problem: Str = "") -> Response {
  respond(
    status,
    "Officer's login",
    """
      <h1>Officer's login</h1>
      <p class="bad">{problem}</p>
      <form method="post" action="/login">
      <p><label>Name <input name="name" autocomplete="username" required></label></p>
      <p><label>Password <input name="password" type="password" autocomplete="current-password" required></label></p>
      <p><button>Log in</button></p>
      </form>
      """,
  )
}

// A failure is JSON for a program, and a page for a person.
pub fn errors(request: Request, failure: error.Error) -> Response {
  if request.path.starts_with("/api/") { return http.coded_errors(request, failure) }
  error_page(failure)
}

fn error_page(failure: error.Error) -> Response {
  if failure.server_kind() is :bad_password {
    return login_page(401, "The name or the password is wrong.")
  }

  if failure.server_kind() is :shut_out { return login_page(403, "You are no longer the officer.") }
  if failure.status == 401 { return login_page(401) }
  respond(failure.status, "Sorry", "<h1>Sorry, that didn't work</h1><p>{in_words(failure)}</p>")
}

// Some of the library's messages are only a code, such as "too_many" or "name: bad_name".
fn in_words(failure: error.Error) -> Text {
  if failure.status == 429 {
    return "There have been too many tries from your network. Wait a while, and try again."
  }

  message = failure.public_message()
  if message.trim_prefix("{error.field_of(failure)}: ").has(' ') { return message }
  "The server couldn't accept that request. Go back and check it, or try again later."
}
