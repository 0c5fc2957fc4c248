// Reads a page as a person would, for the other tests.

// Returns the text of each heading, paragraph, list item and table row, in order. A row's cells
// have a | between them.
pub fn lines_of(html: Str) -> List<Text> {
  body = (html.cut_text("<main>").1 else "").replace("\n", " ")
  var text = ""
  for part in body.split('<') {
    (tag, after) = part.cut('>')
    text.add(match tag.cut(' ').0 {
      "h1" | "h2" | "p" | "br" | "div" | "li" | "tr" => "\n"
      "td" | "th" => "|"
      else => ""
    })

    text.add((after else "").replace("&#39;", "'"))
  }

  text.lines().map(line => tidy(line)).filter(line => not line.is_empty())
}

fn tidy(line: Str) -> Text {
  line.trim_prefix("|").split('|').map(cell => cell.words().list().join(" ")).join("|")
}

// Returns the body that a browser would post from the page's inputs and menus, in their order.
pub fn form_body(html: Str) -> Text {
  var fields = List<Text>(), menu = ""
  for part in html.split('<') {
    tag = part.cut('>').0.replace("'", "\"")
    value = attribute(tag, "value").percent_encode()
    match tag.cut(' ').0 {
      "input" => fields.push("{attribute(tag, "name")}={value}")
      "select" => menu = attribute(tag, "name")
      "option" if tag.contains(" selected") => fields.push("{menu}={value}")
      else => {}
    }
  }

  fields.join("&")
}

fn attribute(tag: Str, name: Str) -> Text { (tag.cut_text(" {name}=\"").1 else "").cut('"').0 }

expect lines_of("<nav>Menu</nav><main><h1>A <b>b</b></h1><tr><td>1</td>\n<td></td><td>2</td></tr>")
  == ["A b", "1||2"]
