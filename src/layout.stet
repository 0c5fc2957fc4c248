// What every page shares.
import markup
import server/http { Response }
import server/page
import ./launch { Launch }
import ./wording

const style: Html = embed "style.html"

pub fn respond(status: u16, title: Str, body: Html) -> Response {
  page.html(status, """
    <!doctype html>
    <html lang="en">
    <meta charset="utf-8">
    <meta name="viewport" content="width=device-width, initial-scale=1">
    <title>{title}</title>
    {style}
    <nav class="screen-only"><a href="/">New flight card</a> | <a href="/desk">Officer's desk</a></nav>
    <main>{body}</main>
    </html>
    """)
}

pub fn launch_box(shown: Launch?) -> Html {
  launch = shown else return ""
  "<p class='box'>Launch: <b>{launch.name}</b><br>Limits: {wording.limits(launch.limits)}</p>"
}
