// The officer's login, and naming the officer at a start.
import io
import server/scenarios { TestClient, anonymous, as_user, checkpoint, move_clock, start }
import ./helpers/cards { approve, card_json, new_card }
import ./helpers/server { log_in, log_in_with, restart, rita, starts_as, with_server }
import /src/main
import /src/pages { lines_of }
import /src/samples { safe_rocket, unsafe_rocket }

with scenarios

test "only the officer sees the desk, between logging in and out" {
  with_server(() => {
    id = new_card("Ann", unsafe_rocket())
    var browser = anonymous().with_cookies()
    stranger = browser.get("/desk")
    expect stranger.status() == 401 and stranger.contains(`action="/login"`)
    expect browser.post("/login", "name=rita&password=a+wrong+guess").contains("password is wrong")

    desk = browser.post("/login", "name=rita&password=rita+password")
    expect desk.contains("/cards/{id}") and desk.contains("can't fly")
    _ = browser.post("/logout", "")
    expect browser.get("/desk").status() == 401
  })
}

test "a login ends after 24 hours, however much it's used, and a restart doesn't renew it" {
  with_server(() => {
    (id, officer) = (new_card("Ann", safe_rocket()), rita())
    move_clock(12h)
    expect officer.get("/desk").status() == 200
    restart()
    move_clock(11h + 59m)
    expect officer.get("/desk").status() == 200

    move_clock(1m)
    expect officer.get("/desk").status() == 401 and officer.get("/log.csv").status() == 401
    expect approve(officer, id).status() == 401
    expect not officer.get("/cards/{id}").contains("<form")
    expect approve(rita(), id).status() == 200
  })
}

test "a login that isn't used still lasts the day" {
  with_server(() => {
    officer = rita()
    move_clock(23h + 59m)
    expect officer.get("/desk").status() == 200
  })
}

test "naming a new officer shuts out the last one, until they're named again" {
  with_server(() => {
    earlier = rita()
    restart(["OFFICER_NAME=sam", "OFFICER_PASSWORD=sam password"])
    expect earlier.get("/desk").status() == 401
    expect log_in("rita").status() == 403 and log_in("sam").status() == 303

    restart(["OFFICER_NAME=rita", "OFFICER_PASSWORD="])
    expect log_in("rita").status() == 303 and log_in("sam").status() == 403
  })
}

test "a replaced officer is told so on the login form, and only if her password is right" {
  with_server(() => {
    expect starts_as("sam", "sam password")
    var browser = anonymous().with_cookies()
    refusal = browser.post("/login", "name=rita&password=rita+password")
    expect refusal.status() == 403 and refusal.contains(`action="/login"`)
    expect lines_of(refusal.body)[..2] == ["Officer's login", "You are no longer the officer."]
    expect not refusal.contains("set-cookie") and browser.get("/desk").status() == 401

    wrong = log_in_with("rita", "a wrong guess")
    expect wrong.status() == 401 and wrong.contains("The name or the password is wrong.")
    for name in ["sam", "nobody"] {
      other = log_in_with(name, "a wrong guess")
      expect other.status() == 401 and other.body == wrong.body
    }

    expect browser.post("/login", "name=sam&password=sam+password")
      .contains("Waiting, oldest first")
  })
}

test "an officer who's named in capitals keeps her own name on a decision" {
  with_server(() => {
    id = new_card("Ann", safe_rocket())
    expect starts_as("RITA", "") and approve(rita(), id).text_at("officer") == "rita"
  })
}

test "with no officer's name, the server stops before it makes a folder for its data" {
  scenarios.run(main.main, autostart: false, settings: ["DATA=club"], () => {
    since = checkpoint()
    start([])
    expect since.exit_codes() == [2] and since.was_logged("OFFICER_NAME: is required")
    expect not io.exists("club")
    expect starts_as("rita", "rita password") and io.exists("club")
  })
}

test "the password that's given at the start becomes the officer's only one" {
  scenarios.run(
    main.main,
    settings: ["OFFICER_NAME=rita", "OFFICER_PASSWORD=first password"],
    () => {
      first = as_user("rita").with_login(log_in_with("rita", "first password"))
      id = new_card("Ann", safe_rocket())
      expect approve(first, id).status() == 200
      expect starts_as("rita", "first password") and first.get("/desk").status() == 200

      expect starts_as("rita", "second password") and first.get("/desk").status() == 401
      expect log_in_with("rita", "first password").status() == 401
      expect log_in_with("rita", "second password").status() == 303

      expect starts_as("sam", "sam's password") and starts_as("rita", "third password")
      third = as_user("rita").with_login(log_in_with("rita", "third password"))
      expect log_in_with("rita", "first password").status() == 401
      expect log_in_with("rita", "second password").status() == 401
      expect log_in_with("sam", "sam's password").status() == 403
      card = card_json(id)
      expect card.text_at("status") == "approved" and card.text_at("officer") == "rita"

      expect not starts_as("sam", "abc")
      expect starts_as("rita", "") and third.get("/desk").status() == 200
      expect log_in_with("rita", "third password").status() == 303
    },
  )
}

test "whatever fails at a start, the password that's given next is the only one that works" {
  set_time_limit(120s)
  with_server(() => {
    _ = simulate(() => start(["OFFICER_PASSWORD=second password"]))
    given = each("rita password", "second password")
    expect starts_as("rita", given)
    for password in ["rita password", "second password"] {
      expect log_in_with("rita", password).status() == if password == given { 303 } else { 401 }
    }
  })
}

// Names that differ only in case are one officer's.
table Named | typed: Str {
  rita      | "rita"
  rita_caps | "RITA"
  sam       | "sam"
}

table Offered | typed: Str        | is_weak: Bool {
  first       | "first password"  | false
  second      | "second password" | false
  empty       | ""                | false
  short       | "abc"             | true
  common      | "iloveyou"        | true
  spaces      | "          "      | true
  two_lines   | "long\npassword"  | true
}

type Starts = List<(Named, Offered)> where it.size <= 6

test "after any starts, only the last officer gets in, by their last password" (starts: Starts) {
  set_time_limit(120s)
  with_server(() => {
    var officer: Text = "rita", passwords = Map<Text, Text>()
    var live: List<TestClient> = [rita()], ended = List<TestClient>()
    passwords["rita"] = "rita password"
    for (named, offered) in starts {
      name = named.typed.lower_ascii()
      is_accepted = not offered.is_weak and (offered is not :empty or passwords.has(name))
      expect starts_as(named.typed, offered.typed) == is_accepted
      if is_accepted {
        is_new_password = offered is not :empty and passwords.get(name) != offered.typed
        if is_new_password { passwords[name] = offered.typed }
        if is_new_password or name != officer { ended.append(replace(edit live, [])) }
        officer = name
      } else {
        expect starts_as(officer, "")
      }

      for client in live { expect client.get("/desk").status() == 200 }
      for client in ended { expect client.get("/desk").status() == 401 }
      for who in ["rita", "sam"] {
        for password in ["rita password", "first password", "second password"] {
          reply = log_in_with(who, password)
          is_theirs = passwords.get(who) == password
          expect reply.status()
            == if not is_theirs { 401 } else if who == officer { 303 } else { 403 }
          if reply.status() == 303 { live.push(as_user(who).with_login(reply)) }
        }
      }
    }
  })
}
