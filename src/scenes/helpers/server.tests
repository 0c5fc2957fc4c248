// Runs the real server on a simulated network, disk and clock, and makes its clients.
import tasks
import server/fakes
import server/scenarios {
  Reply, TestClient, anonymous, as_user, checkpoint, kill, power_loss, start,
}
import /src/main

// A scene starts on 2027-03-01 at 09:00 UTC, which is 02:00 for this club.
const club_settings: [Str] = ["TZ=MST7", "OFFICER_NAME=rita", "OFFICER_PASSWORD=rita password"]

pub fn with_server(scene: fn()) { scenarios.run(main.main, settings: club_settings, scene) }

// The server finds these files in its folder for data.
pub fn with_data(saved: [(Str, [u8])], autostart: Bool, scene: fn()) {
  paths = saved.map(((name, _)) => "data/{name}")
  var files = List<(Str, [u8])>()
  for at, (_, bytes) in saved { files.push((paths[at], bytes)) }
  scenarios.run(main.main, autostart, settings: club_settings, files: files, scene)
}

// Kills the server, and starts it with these settings changed.
pub fn restart(changed: [Text] = []) {
  kill()
  start(changed)
}

// Like `restart`, but the disk also loses whatever wasn't synced.
pub fn cut_power(changed: [Text] = []) {
  power_loss()
  start(changed)
}

// Restarts the server with these settings, and returns whether it came up.
pub fn starts_as(name: Str, password: Str) -> Bool {
  if scenarios.program_is_running() { kill() }
  since = checkpoint()
  start(["OFFICER_NAME={name}", "OFFICER_PASSWORD={password}"])
  if since.exit_codes().is_empty() { return true }
  expect since.exit_codes() == [2] and since.was_logged("error: OFFICER_PASSWORD")
  false
}

pub fn log_in_with(name: Str, password: Str) -> Reply {
  anonymous().post("/login", "name={name}&password={password.percent_encode()}", :form)
}

pub fn log_in(name: Str) -> Reply { log_in_with(name, "{name} password") }

pub fn rita() -> TestClient { as_user("rita").with_login(log_in("rita")) }

// With these settings, a client's address is the one that `from_address` gives.
pub const proxied: List<Text> = ["STET_BEHIND_PROXY=http", "HOSTS=127.0.0.1"]

pub fn from_address(address: Str) -> TestClient {
  anonymous().with_header("x-forwarded-for", address)
}

// Posts each JSON body to its path, all at once. The test is run again for each order of the calls.
pub fn race(client: TestClient, calls: [(Text, Text)]) -> List<Reply> {
  simulate(only: [], () => tasks.map_index(calls.size, i => client.post(calls[i].0, calls[i].1)))
}

// Posts JSON on a bare connection, and returns all that comes back. One that hangs up does so
// partway through the body.
pub fn post_raw(path: Str, body: Str, cookie: Str = "", hangs_up: Bool = false) -> Text {
  request = "POST {path} HTTP/1.1\r\nhost: localhost\r\nconnection: close\r\ncookie: {cookie}\r\n"
    + "content-type: application/json\r\ncontent-length: {body.size}\r\n\r\n"
    + if hangs_up { body.first_bytes(40) } else { body }
  fakes.send_request(scenarios.port, request, half_close: hangs_up, read_delay_ms: 0).0
}
