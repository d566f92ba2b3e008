// Scenes get their users from `joined`, `signed_in` and `join_by_form`, and from people.tests.
import test_tabs { BrowserTab, css, open_tab }
import server/scenarios
import server/scenarios {
  Checkpoint, Reply, TestClient, anonymous, as_user, becomes_true, checkpoint, last_as_reply,
}
import ./main { play }
import ./officiating
import ./people { id_of, invited }
import ./rosters

// `Server.FILE.NAME(…)` makes the call that the page would. A client's `send` sends it and returns
// the result, or fails as it would on the page. `post_call` returns the whole reply.
pub fn joined(name: Str) -> TestClient {
  if not anyone_may_join { return invited(name).0 }
  since = checkpoint()
  _ = post_join(name, none)
  as_user(name).with_login(post_join(name, mailed_code(name, since)))
}

fn post_join(name: Str, code: Text?) -> Reply {
  anonymous().post_call(Server.account.join(name, "{name}@example.com", "a-password", code))
}

// Returns the code in the newest mail to them, which starts with that or with a link that ends in
// it.
pub fn mailed_code(name: Str, since: Checkpoint) -> Text {
  to_them: Text = "MAIL {name.lower_ascii()}@example.com"
  expect becomes_true(20s, () => not since.outgoing_calls(to_them).is_empty())
  line = copy last_as_reply(since.outgoing_calls(to_them)).body.lines()[0]
  Text(line.cut('#').1 else line)
}

// The settings in `play` add an admin, who is `signed_in("admin")`.
pub fn signed_in(name: Str) -> TestClient {
  signing_in = Server.account.sign_in("{name}@example.com", "a-password")
  as_user(name).with_login(anonymous().post_call(signing_in))
}

pub fn join_by_form(tab: BrowserTab, name: Str) {
  if not anyone_may_join {
    _ = invited(name)
    return sign_in_by_form(tab, name, "a-password")
  }

  tab.click("Create an account")
  tab.type("Email", "{name}@example.com")
  tab.type("Name", name)
  tab.type("Password", "a-password")
  since = checkpoint()
  tab.click("Join")
  tab.type("Code", mailed_code(name, since))
  tab.click("Join")
}

pub fn sign_in_by_form(tab: BrowserTab, name: Str, password: Str) {
  tab.type("Email", "{name}@example.com")
  tab.type("Password", password)
  tab.click("Sign in")
}

test "signing in takes the right password, which its owner can change" with scenarios, test_tabs {
  play(() => {
    (_, tab) = (joined("ann"), open_tab("/"))
    sign_in_by_form(tab, "ann", "a-wrong-one")
    expect tab.is_visible("Those details don't match an account.")
    sign_in_by_form(tab, "ann", "a-password")
    tab.visit("/account")
    tab.type("Current password", "a-password")
    tab.type("New password", "another-password")
    tab.click("Change password")
    expect tab.is_visible("Your password has been changed.")
  })
}

const name_field = "Your name, as the league sees it"
const not_yet = "You can change your name once an organizer has let you in."

test "the first admin replaces the name that they were given" with scenarios, test_tabs {
  play(() => {
    tab = signed_in("admin").open_tab("/account")
    tab.type(name_field, "Pastor Tom")
    tab.click("Change name")
    expect tab.is_visible("Your name has been changed.") and tab.is_visible("Pastor Tom")
  })
}

test "nobody joins without the code that was mailed to their address" with scenarios {
  play(() => {
    since = checkpoint()
    _ = post_join("ann", none)
    code = if anyone_may_join { mailed_code("ann", since) } else { "" }
    refusal = if anyone_may_join { "That code is wrong" } else { "You need an invitation" }
    expect post_join("bo", code).contains(refusal)
    expect anonymous().send(Server.account.sign_in("bo@example.com", "a-password")) fails _
  })
}

test "someone who is waiting can't change their name, but can their password"
    with scenarios, test_tabs {
  play(() => {
    mal = joined("Mal")
    expect mal.send(Server.account.rename(Edit.of("Mal", "Mallory"))) fails e
      and (e.kind, e.message) == (:forbidden, not_yet)
    expect signed_in("admin").send(Server.people.list()).map(it => copy it.name) == ["Admin", "Mal"]

    tab = mal.open_tab("/account")
    expect tab.is_visible(not_yet)
    expect not tab.is_visible(name_field) and not tab.is_visible("Change name")
    tab.type("Current password", "a-password")
    tab.type("New password", "another-password")
    tab.click("Change password")
    tab.click("Sign out")
    sign_in_by_form(tab, "Mal", "another-password")
    expect tab.is_visible("You've joined. Now ask an organizer to let you in.")
  })
}

test "the screen that says to wait leads to their account, and lets them sign out"
    with scenarios, test_tabs {
  play(() => {
    // The projector's screen has no bar to offer them.
    tab = joined("Mal").open_tab(each("/", "/matches/any/projector"))
    tab.click(css(".notice a", text: "Your account"))
    expect tab.address() == "/account" and tab.is_visible("Change password")

    tab.back()
    expect tab.is_visible("This page opens by itself once they have.")
    tab.click(css(".notice button", text: "Sign out"))
    tab.visit("/account")
    expect tab.is_visible("Password") and not tab.is_visible("Change password")
  })
}

test "an open account screen offers the name form just while its owner has been let in"
    with scenarios, test_tabs {
  play(() => {
    (tab, admin) = (joined("Mal").open_tab("/account"), signed_in("admin"))
    mal_id = id_of(admin, "Mal")
    expect not tab.is_visible(name_field)
    admin.send(Server.people.let_in(mal_id))
    expect becomes_true(15s, () => tab.is_visible(name_field)) and not tab.is_visible(not_yet)
    tab.type(name_field, "Mallory")
    tab.click("Change name")
    expect admin.send(Server.people.list()).map(it => copy it.name) == ["Admin", "Mallory"]

    admin.send(Server.people.set_role(mal_id, :waiting))
    expect becomes_true(15s, () => tab.is_visible(not_yet)) and not tab.is_visible(name_field)
    expect signed_in("Mal").send(Server.account.rename(Edit.of("Mallory", "Mal"))) fails e
      and e.message == not_yet
  })
}

// Every saved row, including the library's own, but for when each session was last used.
fn saved_rows() -> List<scenarios.StoredRow> {
  scenarios.stored_rows().filter(row => not row.table.starts_with("kit_member_sessions"))
}

test "refusing someone who is waiting a change of name saves nothing" with scenarios {
  play(() => {
    (mal, before) = (joined("Mal"), saved_rows())
    expect mal.send(Server.account.rename(Edit.of("Mal", "Mallory"))) fails _
    expect saved_rows() == before
  })
}

test "refusing someone who is waiting a change to the league saves nothing" with scenarios {
  play(() => {
    (mal, seen, name) = (joined("Mal"), calls.Seen.of(0), Edit.of<state.QuizzerName>("A", "B"))
    before = saved_rows()
    expect mal.send(Server.rosters.rename("id", "id", name)) fails e and e.code == "waiting"
    for call in [
      Server.rosters.add("id", "A"),
      Server.rosters.set_playing("id", "id", true),
      Server.rosters.move("id", "id", none),
      Server.rosters.remove("id", "id", calls.Seen.of("A")),
      Server.officiating.start("id"),
      Server.officiating.seat_late_arrival("id", "id", "id"),
      Server.officiating.record("id", seen, none),
      Server.officiating.take_back("id", seen),
      Server.officiating.challenge("id", seen, ""),
      Server.officiating.decide("id", seen, :stands, ""),
      Server.officiating.finish("id", seen),
      Server.people.let_in("id"),
    ] {
      expect mal.send(call) fails e and e.kind is :forbidden
    }

    expect saved_rows() == before
  })
}

// A page cancels a save that it has given up on, and the store keeps that without running the
// mutation.
test "a save that someone who is waiting cancels leaves nothing in the store"
    with scenarios, test_tabs {
  play(() => {
    ((mal, mal_id), admin) = (invited("mal"), signed_in("admin"))
    tab = mal.open_tab("/account")
    tab.type(name_field, "Mallory")
    tab.set_network(:lost_request(100))
    tab.click("Change name")
    scenarios.wait(35s)
    admin.send(Server.people.set_role(mal_id, :waiting))
    before = saved_rows()
    tab.set_network(:ok)
    expect becomes_true(30s, () => not tab.is_visible(name_field))
    scenarios.wait(30s)
    expect saved_rows().filter(row => not before.has(row)).is_empty()
  })
}
