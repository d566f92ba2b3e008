import test_tabs { BrowserTab, css, role }
import server/scenarios { TestClient, anonymous }
import ./account { joined, signed_in }
import ./helpers/league { add_team, set_coach }
import ./helpers/screens { pick_person }
import ./main { play }
import ./people { id_of, invited }

with scenarios

test "an organizer adds a team, renames it and deletes it" with test_tabs {
  play(() => {
    _ = invited("cora")
    tab = signed_in("admin").open_tab("/teams")
    tab.click("Add a team")
    tab.type("Team name", "Eagles")
    tab.type("Church", "Grace Chapel")
    pick_person(tab, "Coach", "cora")
    tab.click("Add team")
    expect tab.texts(css("hgroup > *")) == ["Eagles", "Grace Chapel · Coached by cora"]

    tab.click("Edit team")
    tab.type("Team name", "Doves")
    tab.click("Save")
    expect tab.texts(css("hgroup > *")) == ["Doves", "Grace Chapel · Coached by cora"]

    tab.click("Delete team")
    tab.click("Delete")
    expect tab.address() == "/teams" and tab.is_visible("There are no teams yet.")
  })
}

test "the teams are listed by name, and a coach's own is marked" with test_tabs {
  play(() => {
    (admin, (cora, cora_id)) = (signed_in("admin"), invited("cora"))
    _ = (add_team(admin, "Lions", cora_id), add_team(admin, "eagles"))
    tab = cora.open_tab("/teams")
    expect tab.texts(css(".tile h2, .tile .badge, .tile p"))
      == ["eagles", "No coach yet", "Lions", "Your team", "Coached by cora"]
    expect not tab.is_visible("Add a team")
  })
}

test "a team needs a name of its own, and a coach who is in the league" {
  play(() => {
    (admin, _) = (signed_in("admin"), joined("mal"))
    _ = add_team(admin, "Eagles")
    expect add_team(admin, " EAGLES") fails e and e.message == "Another team has that name."
    for coach_id in [id_of(admin, "mal"), "nobody"] {
      expect add_team(admin, "Lions", coach_id) fails e and e.field == "coach_id"
    }
  })
}

test "only a member sees a team, and only an organizer changes it" {
  play(() => {
    (cora, cora_id) = invited("cora")
    id = add_team(signed_in("admin"), "Eagles", cora_id)
    expect anonymous().send(Server.teams.one(id)) fails e and e.kind is :signed_out
    expect joined("mal").send(Server.teams.one(id)) fails e and e.kind is :forbidden

    details = cora.send(Server.teams.one(id)).details
    expect add_team(cora, "Lions") fails e and e.kind is :forbidden
    expect set_coach(cora, id, "mal") fails e and e.kind is :forbidden
    expect cora.send(Server.teams.delete(id, Seen.of(details))) fails e and e.kind is :forbidden
  })
}
