// Scenes that measure the projector's screen, and so run in Chromium.
import calls { Seen }
import test_tabs { BoundingBox, BrowserTab, css }
import server/scenarios { becomes_true }
import ./board { shown_scores, shown_seats }
import ./league { new_league }
import ./main { play }
import ./officiating { started }

with scenarios, test_tabs

data Wall { width: Int, height: Int }

const small_wall = Wall { width: 1280, height: 720 }

const long_reason = "He named the wrong king, and then changed his answer after the quizmaster had "
  + "begun to speak. The rules say that the first answer counts, and everyone on our bench heard "
  + "him say Saul at first."

const long_note = "I listened for that as well, and he was still reading back the question when he "
  + "said Saul. The first answer that he gave was David, and he gave it well within his thirty "
  + "seconds, so it counts."

fn is_within(inner: BoundingBox, outer: BoundingBox) -> Bool {
  // Layout is in fractions of a pixel, and a box may be rounded either way.
  inner.x > outer.x - 0.5
    and inner.y > outer.y - 0.5
    and inner.x + inner.width < outer.x + outer.width + 0.5
    and inner.y + inner.height < outer.y + outer.height + 0.5
}

fn expect_all_on(tab: BrowserTab, wall: Wall) {
  window = BoundingBox { x: 0.0, y: 0.0, width: F64(wall.width), height: F64(wall.height) }
  for part in tab.bounding_boxes(css("main, .score, .seat, .meter")) {
    expect is_within(part, window)
  }
}

fn bonus_rows(tab: BrowserTab) -> List<Text> { tab.texts(css(".contributors, .earned")) }

test "a long challenge that stands leaves every score, quizzer and bonus row on the projector" {
  play(() => {
    league = new_league()
    id = started(league, "Abby+ Ben+ Caleb+")
    tab = league.admin.open_tab("/matches/{id}/projector")
    tab.resize(small_wall.width, small_wall.height)
    for (person, step, news) in [
      (league.cal, Server.officiating.challenge(id, Seen.of(4), long_reason), "cal challenged"),
      (
        league.quinn,
        Server.officiating.decide(id, Seen.of(5), :stands, long_note),
        "quinn let the ruling stand",
      ),
    ] {
      person.send(step)
      expect becomes_true(5s, () => tab.has_text(css(".latest"), news))
      expect shown_scores(tab) == ["70", "0"]
      expect tab.texts(css(".name")) == ["Abby", "Ben", "Caleb", "Dina", "Eli", "Faith", "Gabe"]
      expect bonus_rows(tab) == ["3 of 4 have scored", "Bench bonus +10", "0 of 3 have scored"]
      expect_all_on(tab, small_wall)
    }

    coach = league.cal.open_tab("/matches/{id}")
    expect coach.texts(css(".latest .remark"))
      == ["cal challenged: “{long_reason}”", "quinn let the ruling stand: “{long_note}”"]
    expect not coach.overflows_horizontally(css(".latest, .latest *"))
  })
}

test "so does a long challenge that's overturned, on a wall of another size" {
  play(() => {
    league = new_league()
    id = started(league, "Abby+ Ben+ Caleb+")
    wall = each(Wall { width: 1920, height: 1080 }, Wall { width: 1024, height: 768 })
    tab = league.admin.open_tab("/matches/{id}/projector")
    tab.resize(wall.width, wall.height)
    league.cal.send(Server.officiating.challenge(id, Seen.of(4), long_reason))
    expect becomes_true(5s, () => tab.has_text(css(".latest"), "cal challenged"))
    expect_all_on(tab, wall)

    league.quinn.send(Server.officiating.decide(id, Seen.of(5), :overturned, long_note))
    expect becomes_true(5s, () => tab.has_text(css(".latest"), "quinn overturned the ruling"))
    expect shown_scores(tab) == ["40", "0"]
    expect shown_seats(tab, 0)
      == ["Abby Eligible 1/0", "Ben Eligible 1/0", "Caleb Eligible 0/1", "Dina Eligible 0/0"]
    expect shown_seats(tab, 1) == ["Eli Eligible 0/0", "Faith Eligible 0/0", "Gabe Eligible 0/0"]
    expect bonus_rows(tab) == ["2 of 4 have scored", "0 of 3 have scored"]
    expect_all_on(tab, wall)
  })
}
