import ./pages { lines_of }

fn shown(failure: error.Error) -> List<Text> {
  page = error_page(failure)
  expect page.status == failure.status
  lines_of((page.bytes() else panic("a page has no secret")).utf8_lossy())
}

// The library has many errors whose message is only a code, and may gain more.
test "no refusal on a page is a bare code, whatever its status or field" {
  for status in 400..600 {
    for bare in [
      error.new(u16(status)),
      error.new(u16(status), code: "some_code"),
      error.new(u16(status), "some_code"),
      error.new(u16(status), code: "taken"),
    ] {
      for failure in [bare, error.with_field(bare, "name")] {
        lines = shown(failure)
        expect not lines.any(line => line.has('_') or line.contains("taken"))
        if status == 401 {
          expect lines == ["Officer's login", "Name", "Password", "Log in"]
        } else {
          expect lines[1].trim_prefix("name: ").has(' ')
        }
      }
    }
  }
}

test "a refusal that's already in words keeps them" {
  failure = error.conflict("This launch has already closed.", code: "launch_closed")
  expect shown(failure)[1] == "This launch has already closed."
  expect shown(error.with_field(error.bad_request("it is needed"), "name"))[1]
    == "name: it is needed"
}
