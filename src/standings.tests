import calls { Seen }
import test_tabs { BrowserTab, css }
import server/scenarios
import ./league { League, day, new_league }
import ./main { play }
import ./officiating { started }
import ./rosters
import ./schedule { MatchDetails }
import ./teams { add_team }

with scenarios, test_tabs

fn hold_match(league: League, date: Str, script: Str) {
  id = started(league, script, MatchDetails { ..league.details, title: date, day: day(date) })
  league.quinn.send(Server.officiating.finish(id, Seen.of(script.split(' ').list().size + 1)))
}

fn rows(tab: BrowserTab, section: Str, width: Int) -> List<Text> {
  tab.texts(css("section.{section} td")).chunks(width).map(row => row.join(" "))
}

expect places_by([5, 9, 5, 1]) == [2, 1, 2, 4]

test "the standings count final matches only, and put wins before points" {
  play(() => {
    league = new_league()
    tab = league.cora.open_tab("/standings")
    expect tab.is_visible("There are no results yet.")

    hold_match(league, "2027-01-09", "Abby+ Abby+ Abby+ Abby+ Ben+ Caleb+ Eli-")
    hold_match(league, "2027-02-06", "Eli+ Faith+ Gabe+ Abby+ Ben-")
    hold_match(league, "2027-02-07", "Eli+")
    hold_match(league, "2027-03-06", "Faith+ Abby+")
    _ = started(league, "Dina+")
    tab.reload()
    expect rows(tab, "teams", 8) == ["1 Lions 2 1 1 110 1 1", "2 Eagles 1 1 2 170 1 0"]
    expect rows(tab, "quizzers", 7) == [
      "1 Abby 6 0 1 4 Eagles",
      "2 Faith 2 0 0 4 Lions",
      "3 Eli 2 1 0 4 Lions",
      "4 Caleb 1 0 0 4 Eagles",
      "4 Gabe 1 0 0 4 Lions",
      "6 Ben 1 1 0 4 Eagles",
      "7 Dina 0 0 0 4 Eagles",
    ]

    tab.type("From", "2027-02-06")
    tab.type("To", "2027-02-07")
    expect rows(tab, "teams", 8) == ["1 Lions 2 0 0 90 1 1", "2 Eagles 0 0 2 20 0 0"]
    tab.type("From", "2027-02-08")
    expect tab.is_visible("There are no results from those days.")
  })
}

test "of three teams, only those that share the lead have tied, and a tie ranks above points" {
  play(() => {
    var league = new_league()
    rams = add_team(league.admin, "Rams")
    league.admin.send(Server.rosters.add(rams, "Hope"))
    league.details.team_ids.push(rams)
    hold_match(league, "2027-01-09", "Abby+ Eli+")
    hold_match(league, "2027-01-16", "Eli+ Hope+ Eli+ Hope+ Eli+")

    tab = league.cora.open_tab("/")
    expect tab.texts(css(".badge")) == ["Won by Lions", "A tie between Eagles and Lions"]
    tab.click("Standings")
    expect rows(tab, "teams", 8)
      == ["1 Lions 1 1 0 80 0 0", "2 Eagles 0 1 1 20 0 0", "3 Rams 0 0 2 40 0 1"]
  })
}

test "results are listed from the latest, twenty to a page" {
  play(() => {
    league = new_league()
    for number in reverse 1..=22 { hold_match(league, "2027-01-{number.zero_pad(2)}", "Abby+") }
    tab = league.cora.open_tab("/")
    expect tab.count(css(".tile")) == 20 and tab.texts(css(".tile strong"))[0] == "2027-01-22"
    tab.click("Older results")
    expect tab.texts(css(".tile strong")) == ["2027-01-02", "2027-01-01"]
  })
}
