// One match. Everyone sees the same scores, and each has the controls for their own job.
import calls
import icons { Icon }
import router
import widgets/dialog
import widgets/menus { MenuItem }
import widgets/tabs
import ../../src/account
import ../../src/board { Board }
import ../../src/schedule
import ./benches { Benches }
import ./challenging { ChallengeForm, DecisionForm }
import ./desk_keys { KeysHelp }
import ./finishing { FinishButton }
import ./layout { Shell, dotted }
import ./match_forms { MatchEditor }
import ./match_status { MatchStatus }
import ./match_words { teams_line, when_and_where }
import ./play_by_play { PlayByPlay }
import ./score_sheet { ScoreSheet }
import ./scoring_desk { ScoringDesk }
import ./seating { LateArrivals, StartButton }

view MatchScreen(id: Text) at "/matches/{id}" in Shell {
  live board = await Server.board.of_match(id)
  live is_organizer = await Server.account.is_organizer()
  live desk = scoring_desk.desk(@board)

  <div class="stack screen" on.keydown={@desk.press(event)}>
    <title>"{@board.summary.title}: {teams_line(@board.summary)}"</title>
    // site/desk_phone.css lays out all that's in here when it's the scorekeeper's phone.
    <div class="stack match" class.at-desk={@desk.is_staffed}>
      <header class="row">
        <hgroup>
          <h1>{@board.summary.title}</h1>
          <p class="badge terms">
            {if @board.details.has_rebounds { "With rebounds" } else { "No rebounds" }}
          </p>
          <p class="details">{dotted([when_and_where(@board.summary), officials_line(@board)])}</p>
        </hgroup>
        if @board.steps.has(:seat_late_arrival) { <LateArrivals board={@board}/> }
        if @desk.is_staffed { <KeysHelp board={@board}/> }
        <a class="button ghost wide-only" href="/matches/{id}/projector">
          <Icon name={icons.presentation}/>"Projector"
        </a>
        if @is_organizer { <OrganizerMenu board={@board}/> }
      </header>
      <MatchStatus board={@board}><NextStep board={@board}/></MatchStatus>
      if @desk.is_staffed {
        <ScoringDesk board={@board} controls={@desk}/>
      } else {
        <Benches board={@board}/>
      }
    </div>
    if @board.summary.phase != :scheduled { <History board={@board} desk={@desk}/> }
  </div>
}

// What this person can do about the latest ruling, or about the match as a whole.
view NextStep(board: Board) {
  if board.steps.has(:start) { <StartButton id={board.summary.id}/> }
  if board.steps.has(:finish) { <FinishButton key={board.revision} board={board}/> }

  latest = board.plays.last() else return
  answer = latest.answer else return

  // What's typed in either form is about this ruling, and mustn't be carried over to another.
  ruling = (latest.position, answer.seat, answer.as_ruled.ruling)

  if board.steps.has(:challenge) {
    <ChallengeForm key={ruling} board={board} play={latest}/>
  }
  if board.steps.has(:decide) {
    <DecisionForm key={ruling} board={board} answer={answer} is_rebound={latest.is_rebound}/>
  }
}

table Telling  | label: Str {
  play_by_play | "Play by play"
  score_sheet  | "Score sheet"
}

view History(board: Board, desk: scoring_desk.desk) {
  var telling = Telling.play_by_play

  <div class="stack">
    <tabs.Tabs
      id="history"
      aria-label="The match so far"
      items={Telling.all}
      selected={@telling}
      on.select={@telling = value}
    >
      view label(choice) { {choice.label} }
    </tabs.Tabs>
    <tabs.Panel id="history">
      match @telling {
        :play_by_play => <PlayByPlay board={board} desk={desk}/>
        :score_sheet => <ScoreSheet board={board}/>
      }
    </tabs.Panel>
  </div>
}

fn officials_line(board: Board) -> Text {
  "Quizmaster: {board.quizmaster else "nobody yet"} · Scorekeeper: {board.scorekeeper else "nobody yet"}"
}

view OrganizerMenu(board: Board) {
  live decision = calls.deciding_on(board.revision)
  var is_editing = false

  fn delete() {
    detail = "Its answers go with it, and it won't count in the standings."
    if await dialog.confirm(
      "Delete this match?",
      detail: detail,
      accept: "Delete",
      is_destructive: true,
    ) {
      await Server.schedule.delete(board.summary.id, @decision.seen)
      router.replace("/")
    }
  }

  <menus.Menu class="ghost icon" aria-label="Arrange the match">
    view label() { <Icon name={icons.ellipsis}/> }
    if board.summary.phase != :final {
      <MenuItem on.click={@is_editing = true}>"Edit the match"</MenuItem>
    }
    if not board.summary.has_open_challenge {
      <MenuItem on.click={await delete()}>"Delete the match"</MenuItem>
    }
  </menus.Menu>
  if @is_editing {
    <MatchEditor
      id={board.summary.id}
      saved={board.details}
      has_started={board.summary.phase != :scheduled}
      on.close={@is_editing = false}
    />
  }
}
