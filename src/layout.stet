// What every page shares.
import error
import markup
import server/http { Request, Response }
import server/page

const style: Html = embed "style.html"

pub fn respond(status: u16, title: Str, body: Html) -> Response {
  page.html(status, """
    <!doctype html>
    <html lang="en">
    <meta charset="utf-8">
    <meta name="viewport" content="width=device-width, initial-scale=1">
    <title>{title}</title>
    {style}
    <main>{body}</main>
    </html>
    """)
}

// A failure is JSON for a program, and a page for a person.
pub fn errors(request: Request, failure: error.Error) -> Response {
  if request.path.starts_with("/api/") { return http.coded_errors(request, failure) }
  respond(
    failure.status,
    "Sorry",
    "<h1>Sorry, that didn't work</h1><p>{failure.public_message()}</p>",
  )
}
