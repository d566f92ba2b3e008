import test_tabs
import server/scenarios { anonymous }
import ./account { signed_in }
import ./main { play }

with scenarios

test "a new league has no teams, and a visitor can't ask for them" with test_tabs {
  play(() => {
    expect signed_in("admin").open_tab("/").is_visible("There are no teams yet.")
    expect anonymous().send(Server.teams.list()) fails e and e.kind is :signed_out
  })
}
