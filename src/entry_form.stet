// The page on which a flyer enters a rocket. It has no script, so adding a row posts the form and
// shows it again.
import error
import markup
import uuid
import server/http { Anyone, Request, Response }
import server/rules
import server/verbs { Verbs }
import ./access { Flyer }
import ./card { FormId }
import ./draft { Draft, Lighter, MotorRow, StageDraft }
import ./forms { Mistake }
import ./layout
import ./rocket { max_motors_per_stage, max_stages }
import ./state { database }

pub fn add_routes(edit router: http.Router<Text>) {
  router.read("GET /", (_: Anyone) => show(200, new_form_id(), Draft {}))
  router.read("POST /draft", add_row)
  router.write("POST /cards", enter)
}

type Column = List<Text> where it.size <= max_stages * max_motors_per_stage

// The inputs repeat: `lighter` and `stage_delay` once for each upper stage, and the other lists
// once for each motor. A page that was opened before forms had ids posts none.
data Posted is http.Form {
  form_id: FormId? = none,
  flyer: Text,
  rocket: Text,
  lighter: List<Lighter> = [],
  stage_delay: Column = [],
  stage: List<Size> = [],
  name: Column = [],
  impulse: Column = [],
  burn: Column = [],
  delay: Column = [],
  add_to_stage: Size? = none,
}

fn new_form_id() -> FormId { uuid.v4(Random.bytes(16)) }

// A form that's shown again is still the same form.
fn Posted.next_form_id(self) -> FormId { @form_id else new_form_id() }

const damaged = "the form's fields don't belong together"

fn Posted.draft(self) -> Draft {
  error.check(@lighter.size == @stage_delay.size and @lighter.size < max_stages, damaged)
  error.check(
    [@name.size, @impulse.size, @burn.size, @delay.size].all(size => size == @stage.size),
    damaged,
  )
  var stages: List<StageDraft> = [StageDraft { rows: [] }]
  for index, lighter in @lighter {
    stages.push(StageDraft { lighter, delay: @stage_delay[index], rows: [] })
  }

  for index, stage in @stage {
    error.check(stage < stages.size, damaged)
    stages[stage].rows.push(MotorRow {
      name: @name[index],
      impulse: @impulse[index],
      burn: @burn[index],
      delay: @delay[index],
    })
  }

  Draft { flyer: @flyer, rocket: @rocket, stages }
}

// Adds a motor to the stage whose button was pressed, or else a stage.
fn add_row(_: Anyone, posted: Posted) -> Response {
  var draft = posted.draft()
  if posted.add_to_stage is some(stage) {
    error.check(stage < draft.stages.size, damaged)
    draft.stages[stage].rows.push(MotorRow {})
  } else {
    draft.stages.push(StageDraft {})
  }

  show(200, posted.next_form_id(), draft)
}

fn enter(_: Flyer, request: Request, posted: Posted) -> Response {
  draft = posted.draft()
  (flyer, rocket) = draft.finish() catch Mistake(mistake) {
    return show(400, posted.next_form_id(), draft, mistake)
  }

  database.write(request, rules.no_caller(), (state, tx) => {
    id = state.send_form(edit tx, posted.form_id, flyer, rocket)
    http.redirect("/cards/{id}")
  })
}

fn show(status: u16, form_id: FormId, draft: Draft, mistake: Mistake? = none) -> Response {
  notice: Html = if mistake is some(found) { forms.notice(found.text) } else { "" }
  var stages = List<Html>()
  for index, stage in draft.stages { stages.push(stage_fields(index, stage)) }

  // Enter presses a form's first button, so that one submits the card.
  layout.respond(
    status,
    "New flight card",
    """
      <h1>New flight card</h1>
      {layout.launch_box(database.state().open_launch)}
      {notice}
      <form method="post" action="/cards">
      <input type="hidden" name="form_id" value="{form_id}">
      <button class="off-screen" tabindex="-1" aria-hidden="true"></button>
      <p><label>Your name <input name="flyer" value="{draft.flyer}"></label></p>
      <p><label>Rocket's name <input name="rocket" value="{draft.rocket}"></label></p>
      <p>Start from the bottom stage. An impulse of 8.8 Ns is 8800 mNs. A plugged motor's ejection
      delay is P. To remove a motor or the top stage, leave its rows blank.</p>
      {stages}
      <p><button formaction="/draft" disabled={draft.stages.size >= max_stages}>Add a stage</button></p>
      <p><button class="major">Make my flight card</button></p>
      </form>
      """,
  )
}

fn stage_fields(index: Size, stage: StageDraft) -> Html {
  ignition: Html = if index == 0 { "<p>Lit on the launch pad</p>" } else { ignition_fields(stage) }
  var rows = List<Html>()
  for at, row in stage.rows {
    rows.push("""
      <tr><td>{at + 1}<input type="hidden" name="stage" value="{index}"></td>
      <td><input name="name" aria-label="Name" value="{row.name}"></td>
      <td><input name="impulse" aria-label="Impulse" inputmode="numeric" value="{row.impulse}"></td>
      <td><input name="burn" aria-label="Burn time" value="{row.burn}"></td>
      <td><input name="delay" aria-label="Ejection delay" value="{row.delay}"></td></tr>
      """)
  }

  """
    <fieldset><legend>Stage {index + 1}</legend>
    {ignition}
    <table>
    <thead><tr><th>Motor</th><th>Name (optional)</th><th>Impulse (mNs)</th><th>Burn time (s)</th>
    <th>Ejection delay (s)</th></tr></thead>
    {rows}
    </table>
    <p><button formaction="/draft" name="add_to_stage" value="{index}"
    disabled={stage.rows.size >= max_motors_per_stage}>Add a motor</button></p>
    </fieldset>
    """
}

fn ignition_fields(stage: StageDraft) -> Html {
  options = Lighter.all.map<Html>(lighter => {
    "<option value='{lighter.name}' selected={lighter == stage.lighter}>{lighter.label}</option>"
  })

  """
    <p><label>Lit by <select name="lighter">{options}</select></label>
    <label>Timer or delay (s) <input name="stage_delay" size="6" value="{stage.delay}"></label></p>
    """
}
