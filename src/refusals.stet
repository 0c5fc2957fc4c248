// How a request that fails is answered.
import error
import server/http { Request, Response }
import ./layout
import ./login_page

// A failure is JSON for a program, and a page for a person.
pub fn respond(request: Request, failure: error.Error) -> Response {
  if request.path.starts_with("/api/") { return http.coded_errors(request, failure) }
  error_page(failure)
}

fn error_page(failure: error.Error) -> Response {
  if failure.server_kind() is :bad_password {
    return login_page.show(401, "The name or the password is wrong.")
  }

  if failure.server_kind() is :shut_out {
    return login_page.show(403, "You are no longer the officer.")
  }

  if failure.status == 401 { return login_page.show(401) }
  layout.respond(
    failure.status,
    "Sorry",
    "<h1>Sorry, that didn't work</h1><p>{in_words(failure)}</p>",
  )
}

// Some of the library's messages are only a code, such as "too_many" or "name: bad_name".
fn in_words(failure: error.Error) -> Text {
  if failure.status == 429 {
    return "There have been too many tries from your network. Wait a while, and try again."
  }

  message = failure.public_message()
  if message.trim_prefix("{error.field_of(failure)}: ").has(' ') { return message }
  "The server couldn't accept that request. Go back and check it, or try again later."
}
