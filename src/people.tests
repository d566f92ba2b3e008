import test_tabs { open_tab }
import server/scenarios { TestClient, anonymous, becomes_true, checkpoint }
import ./account { join_by_form, joined, mailed_code, signed_in }
import ./helpers/game { started }
import ./helpers/league { new_league }
import ./main { play }
import ./people
import ./reset
import ./roles { Role }

// Returns someone whom the admin has invited, and their account's id. Passing the admin as `by`
// saves a sign-in, and a race with a shorter set-up is tried in more orders.
pub fn invited(name: Str, role: Role = :member, by: TestClient? = none) -> (TestClient, Text) {
  (admin, since) = (by else signed_in("admin"), checkpoint())
  admin.send(Server.people.invite(name, "{name}@example.com", role))
  anonymous().send(Server.reset.set_password(mailed_code(name, since), "a-password"))
  (signed_in(name), id_of(admin, name))
}

pub fn id_of(staff: TestClient, name: Str) -> Text {
  everyone = staff.send(Server.people.list())
  copy (everyone.first_where(it => it.email == "{name}@example.com") else panic("not listed")).id
}

test "an admin invites someone as an organizer, demotes them, and disables them"
    with scenarios, test_tabs {
  play(() => {
    (office, since) = (signed_in("admin").open_tab("/"), checkpoint())
    office.click("People")
    office.click("Invite someone")
    office.type("Their name", "ann")
    office.type("Their email", "ann@example.com")
    office.type("Their role", "organizer")
    office.click("Invite")
    anonymous().send(Server.reset.set_password(mailed_code("ann", since), "a-password"))

    ann = signed_in("ann")
    expect ann.send(Server.people.list()).size == 2
    office.click("Change ann@example.com")
    office.click("Make member")
    expect ann.send(Server.people.list()) fails e and e.kind is :forbidden
    office.click("Change ann@example.com")
    office.click("Disable")
    expect ann.send(Server.people.list()) fails e and e.kind is :signed_out
  })
}

test "organizers can't give a role, or change their equals or an admin" with scenarios {
  play(() => {
    ((ann, _), _) = (invited("ann", :organizer), invited("bo", :organizer))
    inviting = Server.people.invite("cy", "cy@example.com", :organizer)
    expect ann.send(inviting) fails e and e.kind is :forbidden
    for person in ann.send(Server.people.list()) {
      expect ann.send(Server.people.set_disabled(person.id, true)) fails e and e.kind is :forbidden
    }
  })
}

test "an admin can disable another, even the first, but not themselves" with scenarios {
  play(() => {
    ((ann, ann_id), first) = (invited("ann", :admin), signed_in("admin"))
    ann.send(Server.people.set_disabled(id_of(ann, "admin"), true))
    expect first.send(Server.people.list()) fails e and e.kind is :signed_out
    expect ann.send(Server.people.set_disabled(ann_id, true)) fails e and e.kind is :forbidden
  })
}

test "someone who joins sees the league once an organizer lets them in" with scenarios, test_tabs {
  play(() => {
    newcomer = open_tab("/teams")
    join_by_form(newcomer, "bo")
    expect newcomer.is_visible("You've joined. Now ask an organizer to let you in.")
    invited("olga", :organizer).0.open_tab("/people").click("Let in bo@example.com")
    expect becomes_true(15s, () => newcomer.is_visible("There are no teams yet."))
  })
}

test "each of the league's screens opens when someone is let in, and closes if they're sent back"
    with scenarios, test_tabs {
  play(() => {
    league = new_league()
    (admin, id) = (league.admin, started(league, "Abby+").id)
    tab = joined("bo").open_tab(
      each<Text>(
        "/",
        "/teams",
        "/teams/{league.eagles}",
        "/matches/{id}",
        "/matches/{id}/projector",
        "/standings",
      )
    )

    for role in [Role.member, :waiting, :member] {
      admin.send(Server.people.set_role(id_of(admin, "bo"), role))
      expect becomes_true(15s, () => {
        tab.is_visible("This page opens by itself once they have.") == (role is :waiting)
      })
    }
  })
}

test "letting someone in a second time doesn't take away their role" with scenarios {
  play(() => {
    (olga, olga_id) = invited("olga", :organizer)
    signed_in("admin").send(Server.people.let_in(olga_id))
    expect olga.send(Server.account.is_organizer())
  })
}
