// The two inputs that the forms to open a launch and to change its limits both have.
import markup
import server/http
import ./field_limits { Limits }
import ./forms { Mistake }
import ./impulse_class { Class, all_classes }
import ./rocket { Delay }
import ./wording

// The coast is in seconds, and is blank for no limit.
pub data TypedLimits { max_class: Text, max_coast: Text = "" }
pub TypedLimits is http.Form

pub fn TypedLimits.new(limits: Limits) -> TypedLimits {
  TypedLimits {
    max_class: "{limits.max_class}",
    max_coast: if limits.max_coast_ms is some(ms) { wording.in_seconds(ms) } else { "" },
  }
}

pub fn TypedLimits.finish(self) -> Limits {
  max_class = read_class(@max_class)
    else fail Mistake { text: "Give the highest class, as one capital letter." }
  max_coast_ms: Delay? = if @max_coast.is_blank() {
    none
  } else {
    forms.read_delay(@max_coast) else fail Mistake {
      text: "Give the longest coast as 0 to 3600 seconds, or leave it blank for no limit.",
    }
  }

  Limits { max_class, max_coast_ms }
}

fn read_class(text: Str) -> Class? {
  [letter] = text.char_list() else return none
  Class.of(letter)
}

pub fn TypedLimits.inputs(self) -> Html {
  classes = all_classes.map<Html>(class => {
    "<option value='{class}' selected={read_class(@max_class) == class}>{class}</option>"
  })

  """
    <p><label>Highest class <select name="max_class" required>
    <option value="">Choose one</option>{classes}</select></label></p>
    <p><label>Longest coast (s) <input name="max_coast" size="6" value="{@max_coast}"></label>
    Leave it blank for no limit.</p>
    """
}
