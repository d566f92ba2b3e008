// Scenes that measure the projector's screen, and so run in Chromium.
import calls { Edit }
import test_tabs { BoundingBox, BrowserTab, css }
import server/scenarios { becomes_true }
import ./account { signed_in }
import ./helpers/game { Game, started }
import ./helpers/league { add_team, new_league, round_one }
import ./helpers/measuring { inside_of, is_within, long_note, long_reason, plain_words, spelled }
import ./helpers/screens { shown_scores, shown_seats }
import ./main { play }
import ./people { invited }
import ./rosters
import ./schedule { MatchDetails }

with scenarios, test_tabs

data Wall { width: Int, height: Int }

const small_wall = Wall { width: 1280, height: 720 }
const walls = [small_wall, Wall { width: 1920, height: 1080 }, Wall { width: 1024, height: 768 }]

// What's on a bench is cut off at its edge, and not just at the window's.
const bench_parts = ".banner > *, .seat > *, .meter > *"
const other_parts = ".top > *, .stage > *, .latest > *"

// Everything is on the wall, nothing overlaps, and no name is cut short.
fn expect_all_on(tab: BrowserTab, wall: Wall) {
  window = BoundingBox { x: 0.0, y: 0.0, width: F64(wall.width), height: F64(wall.height) }
  parts = tab.bounding_boxes(css("{other_parts}, {bench_parts}"))
  benches = tab.bounding_boxes(css(".bench"))
  for box in tab.bounding_boxes(css("main")) + benches + parts { expect is_within(box, window) }
  for part in tab.bounding_boxes(css(bench_parts)) {
    expect benches.any(bench => is_within(part, bench))
  }

  for i, part in parts {
    expect not parts[..i].any(other => other.overlaps(inside_of(part)))
  }

  expect not tab.overflows_horizontally(css("html, h2, .name, .meter, .latest, .latest > p"))
}

fn bonus_rows(tab: BrowserTab) -> List<Text> { tab.texts(css(".contributors, .earned")) }

test "a long challenge that stands leaves every score, quizzer and bonus row on the projector" {
  play(() => {
    league = new_league()
    game = started(league, "Abby+ Ben+ Caleb+")
    tab = game.open_projector(league.admin)
    tab.resize(small_wall.width, small_wall.height)
    for (step, news) in [
      ("challenge", "cal challenged"),
      ("stands", "quinn let the ruling stand"),
    ] {
      game.play(step, reason: long_reason, note: long_note)
      expect becomes_true(5s, () => tab.has_text(css(".latest"), news))
      expect shown_scores(tab) == ["70", "0"]
      expect tab.texts(css(".name")) == ["Abby", "Ben", "Caleb", "Dina", "Eli", "Faith", "Gabe"]
      expect bonus_rows(tab) == ["3 of 4 have scored", "Bench bonus +10", "0 of 3 have scored"]
      expect_all_on(tab, small_wall)
    }

    coach = game.screen_of(league.cal)
    expect coach.texts(css(".latest .remark"))
      == ["cal challenged: “{long_reason}”", "quinn let the ruling stand: “{long_note}”"]
    expect not coach.overflows_horizontally(css(".latest, .latest *"))
  })
}

test "a long challenge that's overturned leaves the whole match on projectors of other sizes" {
  play(() => {
    league = new_league()
    game = started(league, "Abby+ Ben+ Caleb+")
    wall = each(walls[1], walls[2])
    tab = game.open_projector(league.admin)
    tab.resize(wall.width, wall.height)
    game.play("challenge", reason: long_reason)
    expect becomes_true(5s, () => tab.has_text(css(".latest"), "cal challenged"))
    expect_all_on(tab, wall)

    game.play("overturned", note: long_note)
    expect becomes_true(5s, () => tab.has_text(css(".latest"), "quinn overturned the ruling"))
    expect shown_scores(tab) == ["40", "0"]
    expect shown_seats(tab, 0)
      == ["Abby Eligible 1/0", "Ben Eligible 1/0", "Caleb Eligible 0/1", "Dina Eligible 0/0"]
    expect shown_seats(tab, 1) == ["Eli Eligible 0/0", "Faith Eligible 0/0", "Gabe Eligible 0/0"]
    expect bonus_rows(tab) == ["2 of 4 have scored", "0 of 3 have scored"]
    expect_all_on(tab, wall)
  })
}

// ## Any match

// Everything on the projector that people type. Each team is its name, and then its quizzers'.
data Cast {
  title: Text,
  teams: List<(Text, List<Text>)>,
  coach: Text,
  quizmaster: Text,
  remark: Text,
}

// The title and the remarks are as long as they may be, and so is each name, up to `longest`.
fn cast_of(bench_sizes: [Size], pattern: Str, longest: Size = 100) -> Cast {
  Cast {
    title: spelled(pattern, 60, 0),
    teams: List.filled_by(bench_sizes.size, side => {
      quizzers = List.filled_by(bench_sizes[side], seat => spelled(pattern, min(longest, 40), seat))
      (spelled(pattern, min(longest, 40), side), quizzers)
    }),
    coach: spelled(pattern, longest, 2),
    quizmaster: spelled(pattern, longest, 16),
    remark: spelled(pattern, 200, 17),
  }
}

// A match that's scheduled, and the tab that projects it. The quizmaster also keeps the score.
data Hall { cast: Cast, game: Game, tab: BrowserTab }

fn hall_for(cast: Cast, has_rebounds: Bool = false) -> Hall {
  admin = signed_in("admin")
  ((coach, coach_id), (quizmaster, quizmaster_id)) = (invited("cal"), invited("quinn"))
  _ = coach.send(Server.account.rename(Edit.of("cal", cast.coach)))
  _ = quizmaster.send(Server.account.rename(Edit.of("quinn", cast.quizmaster)))
  var team_ids = List<Text>()
  for (name, quizzers) in cast.teams {
    team_id = add_team(admin, name, coach_id)
    for quizzer in quizzers { admin.send(Server.rosters.add(team_id, quizzer)) }
    team_ids.push(team_id)
  }

  details = MatchDetails {
    ..round_one(team_ids, quizmaster_id, quizmaster_id),
    title: cast.title,
    has_rebounds,
  }

  id = admin.send(Server.schedule.add(details))
  game = Game { id, scorekeeper: quizmaster, quizmaster, coach }
  Hall { cast, game, tab: game.open_projector(admin) }
}

// Waits for the projector to give this news, and then has it looked at on each wall.
fn Hall.show(self, news: Str, look: fn(Wall)) {
  expect becomes_true(5s, () => @tab.has_text(css(".news"), news))
  expect @tab.texts(css(".banner h2")) == @cast.teams.map(team => copy team.0)
  expect @tab.texts(css(".name")) == @cast.teams.flat_map(team => copy team.1)
  expect @tab.texts(css(".score")).size == @cast.teams.size
  expect @tab.texts(css(".contributors")).size == @cast.teams.size

  // The first wall is also the last, so that each piece of news arrives with no resizing after it.
  look(small_wall)
  for wall in walls.reversed() {
    @tab.resize(wall.width, wall.height)
    look(wall)
  }
}

// Takes the match through each kind of news. The first team's first three quizzers retire with
// honors, so that there's a bonus to show, and names in the result.
fn Hall.play_through(self, look: fn(Wall)) {
  @tab.resize(small_wall.width, small_wall.height)
  @show("Not started", look)
  @game.play("start")
  (stars, remark) = (min(@cast.teams[0].1.size, 3), @cast.remark)
  for _ in 0..3 {
    for seat in 0..stars { @game.play("#{seat}+") }
  }

  for (decision, words) in [
    ("thrown_out", "threw the question out"),
    ("overturned", "overturned the ruling"),
    ("stands", "let the ruling stand"),
  ] {
    @game.play("#0+ challenge", reason: remark)
    if decision == "thrown_out" { @show("{@cast.coach} challenged", look) }
    @game.play(decision, note: remark)
    @show("{@cast.quizmaster} {words}", look)
  }

  for seat in 1..stars { @game.play("#{seat}+") }
  @game.play("finish")
  @show("Honors go to", look)
}

// Everything is on the wall, in type that's at least this share of its full size.
fn Hall.expect_fits(self, wall: Wall, least_share: F64) {
  expect_all_on(@tab, wall)
  longest_bench = @cast.teams.map(team => team.1.size).max() else never
  (across, down) = (4 + 25 * @cast.teams.size, 23 + 3 * longest_bench)
  em = least_share * min(F64(wall.width) / F64(across), F64(wall.height) / F64(down))

  // A score's line is 4.62 ems high, and a name's 1.64.
  for score in @tab.bounding_boxes(css(".score")) { expect score.height > 4.6 * em }
  for name in @tab.bounding_boxes(css(".name")) { expect name.height > 1.63 * em }
}

test "the projector has room for the whole match, whatever its names and remarks" {
  set_time_limit(5m)
  play(() => {
    bench_sizes = each<List<Size>>([1, 1], [5, 5, 5], [20, 20, 20])

    // W is the widest letter, and ‱ is wider still.
    (pattern, longest) = each<(Str, Size)>((plain_words, 100), ("W", 25), ("W", 100), ("‱", 100))
    hall = hall_for(cast_of(bench_sizes, pattern, longest))
    hall.play_through(wall => hall.expect_fits(wall, least_share: 0.4))
  })
}

test "short names keep their full size on the projector, however long the title and remarks" {
  set_time_limit(5m)
  play(() => {
    bench_sizes = each<List<Size>>([1, 1], [4, 3], [5, 5, 5], [20, 20], [20, 20, 20])
    hall = hall_for(cast_of(bench_sizes, plain_words, longest: 10))
    hall.play_through(wall => hall.expect_fits(wall, least_share: 1.0))
  })
}

test "two benches of twenty are on the projector, with a long name whole" {
  set_time_limit(2m)
  play(() => {
    var cast = cast_of([20, 20], plain_words, longest: 10)
    cast.teams[1].1[19] = "Mary-Elizabeth Thompson"
    hall = hall_for(cast)
    hall.play_through(wall => hall.expect_fits(wall, least_share: 1.0))
  })
}

test "the projector has room for a rebound, and short names keep their full size" {
  set_time_limit(5m)
  play(() => {
    bench_sizes = each<List<Size>>([4, 3], [5, 5, 5], [20, 20, 20])
    (pattern, longest, share) = each<(Str, Size, F64)>((plain_words, 10, 1.0), ("W", 100, 0.4))
    hall = hall_for(cast_of(bench_sizes, pattern, longest), has_rebounds: true)
    hall.tab.resize(small_wall.width, small_wall.height)
    (game, remark) = (hall.game, hall.cast.remark)
    game.play("start #0+ #1+")

    // The second team's miss is open to all of the others.
    game.play("#{bench_sizes[0]}+ challenge overturned", reason: remark, note: remark)
    hall.show("Rebound for {hall.cast.teams[0].0}", wall => hall.expect_fits(wall, share))

    game.play("#2- challenge overturned", reason: remark, note: remark)
    hall.show("Bench bonus +10", wall => hall.expect_fits(wall, share))
  })
}

test "the projector's type that has shrunk for one ruling grows back for the next" {
  play(() => {
    (short, wide) = (cast_of([1, 1], plain_words, longest: 10), "W".repeat(100))
    hall = hall_for(Cast { ..short, coach: wide, quizmaster: wide })
    hall.tab.set_reduced_motion(each(false, true))
    hall.tab.resize(small_wall.width, small_wall.height)
    hall.game.play("start #0+ challenge stands", reason: short.remark, note: short.remark)
    hall.show("let the ruling stand", wall => hall.expect_fits(wall, least_share: 0.8))
    shrunk = hall.tab.bounding_box(css(".side-1 .score")).height

    hall.game.play("#0+")
    hall.show("Question 3 of 20", wall => hall.expect_fits(wall, least_share: 1.0))
    expect hall.tab.bounding_box(css(".side-1 .score")).height > shrunk
  })
}
