# Whole Bench Bible Quiz

Live scoring for a church youth quiz league. Four right answers retire a star with honors, and a team earns bonuses by bringing more of its bench into play.

Organizers add teams and schedule matches. In a match, the scorekeeper taps who responded and whether they were right, coaches see who is still eligible and can challenge the latest ruling, and the quizmaster decides. In a match with rebounds, a missed question passes to the other teams. If the wrong child was tapped, the scorekeeper can correct the name later, in the play by play. Every screen follows along, including one for a projector, and final results go into the standings. [NOTES.md](NOTES.md) has the rules.

## Limits
- Two answers that were swapped between teammates can't be corrected if either correction alone would have a retired quizzer answer.
- Once a tie-breaker has been challenged it can't be taken back, so nothing can be corrected, even a slip that caused the tie.
- If a correction brings a quizzer back, and a right answer from before that is then overturned, their team gets no rebound unless someone could have taken it at the time.
- Correcting the latest answer clears any reason that a coach is typing to challenge it.
- Seating a late arrival takes one tap and can't be undone, so a stray one can cost a team its "Whole bench".
- The desk's keys reach nine seats of a bench, so "a 1 2" picks the first. Keys that name no seat leave the last pick as it was.
- A small phone on its side has room for about one row of quizzers.
- An organizer who coaches can delete a result that their team lost, or disable a rival coach's account.
- Names are compared without their case, extra spaces or invisible characters. But letters from other alphabets that look like ours, such as a Cyrillic "а", may still make two names different.

## Starting it
    ADMIN_EMAIL=you@example.com ADMIN_PASSWORD=a-long-password stet run --watch

Open http://127.0.0.1:8081 and sign in, and the first screen lists what to set up. `stet run` prints each invitation's link instead of mailing it. Without those two settings the server still starts, but has nobody to let people in. Admins give out roles, and can demote or disable each other.

    stet test --scripts    # the tests, which need Node 22.15 or later, and Chromium
    stet prove             # the proofs
    slow/stale_steps.sh    # checks that the proofs refuse new steps that ignore a stale screen
    stet accept            # records the saved types, after they change

## What's proved, and what's only tested
The proofs are about the server, and have three gaps in common:
- **The screens are only tested,** both what they show and what they send.
- **Accounts are only tested.** The proofs take it as given who is signed in, and whether they're waiting, a member or an organizer. Signing in, letting someone in and giving a role aren't proved.
- **The proofs trust the disk** to give back what was saved, and most don't rule out a request that crashes. Such a request saves nothing.

**Proved of every change that the page can ask for,** including any that's added later, and checked again on each save (src/rules.stet):
- Only an organizer changes a team or arranges a match, and only its coach or an organizer changes a roster. Someone who is waiting changes none of them, and can't change their name.
- A match has two or three different teams. Only its officials start it or add a seat, and it starts with both officials and a quizzer on each bench. From then on it keeps its teams, its length, its choice of rebounds and everyone who was seated, and always has both officials named.
- No team seats more than 20 in a match, late arrivals included.
- Only the scorekeeper changes a match's answers, by adding one at the end, taking back the last, or correcting one. While an answer is on the sheet, the ruling that was recorded is never rewritten, and nor is whether a miss would lead to a rebound.
- A correction gives one answer to a teammate, keeps whom it was first recorded for, and changes no other entry. It's never of "no answer", or of an answer that was challenged or canceled, and never with a tie-breaker on the sheet.
- No answer is recorded, taken back or corrected while a challenge is open, and the match isn't deleted or made final.
- Only a coach in the match challenges, only the latest ruling, and only the quizmaster decides. Each does so in their own name, and nobody decides their own challenge. A challenge is never withdrawn or reworded, and its decision never changes.
- Only the quizmaster makes a result final, and never while a rebound is open. It's never edited after that, though an organizer can delete the match.
- Every change to a match raises its revision, the number that tells whether a screen is out of date.
- A quizzer who is seated keeps their name while the match is under way.
- A match's teams exist, and everyone who is seated is on the roster of the team that they sit for. So a match's screen and the standings always find each quizzer's name and team. A new release won't start on data that breaks this (src/references.stet).

**Proved of screens that are out of date** (src/main.stet): no answer or challenge changes, and no match is made final or deleted, unless the request names the match's present revision. That covers a step that's added later too, as long as src/state.stet, the only file that can save a match, keeps to the table's `put` and `remove`.

**Proved of today's eight steps,** which are starting, seating a late arrival, recording, taking back, correcting, challenging, deciding and finishing (src/officiating.stet and src/moves.stet). A step that's added later needs its own claims of this kind.
- A step is accepted exactly when the caller is a member whose job it is and the rules allow it, including those for rebounds, tie-breakers, a full bench and a full sheet. All but starting and seating also need a screen that's up to date. So an eligible quizzer's answer isn't refused without cause, and the quizmaster can decide any open challenge but their own. If the quizmaster has left, an organizer has to name another.
- Each saves just what was sent, and changes nothing else in the league. Recording also notes whether a miss would lead to a rebound. Correcting also notes whom the answer was first recorded for, unless it goes back to them. Taking back removes just the latest entry.
- Starting needs both officials to be in the league still. It seats the quizzers who are playing, and nobody else.

**Proved of rosters** (src/rosters.stet): the coach or an organizer can add a quizzer exactly when the team has fewer than 20 playing, fewer than 200 in all, and no name that looks alike. They can always sit one out, and can set one to play again exactly when fewer than 20 are. No roster passes either limit, which is also checked whenever one is changed or loaded. Which names look alike, and which limit a refusal names, are only tested.

**Proved of the scoring** (src/move_proofs.stet, scoring_proofs.stet, scoring.stet and sheet.stet):
- A quizzer's right and wrong answers are counted from what's on the sheet, as the quizmaster decided them.
- A team starts at 0. A right answer adds 20 points, or 10 on a rebound, and 10 more if it's the first from a third or later member. A wrong answer or no answer changes no score, and nor does another team's.
- A quizzer with four right answers or three wrong ones has any further answer refused, so nobody ever has more, or any answer that counts after retiring. That's also checked whenever a sheet is changed or loaded.
- After the quizmaster overturns an answer, each score and retirement is what it would be had the ruling gone the other way. After a question is thrown out, each score, bonus, miss and retirement is what it was before that question's first try.
- A late arrival, an open challenge and a ruling that stands change no score or retirement. Taking back an answer that's just been recorded leaves the sheet as it was.
- An answer's points and its bonus are kept apart, and add up to what its team gained. A match is a win, a tie or a loss according to those scores.

**Proved of rebounds** (src/rebound_proofs.stet):
- No team tries a question twice, and every try at it but the last is a miss, so at most one scores. That's also checked whenever a sheet is changed or loaded.
- When an answer is recorded, its question stays open exactly if the match has rebounds, the answer is a miss and isn't the 200th entry, and someone on another team could have answered instead. The rebound is then for just those quizzers, and "no answer" can end it too. Otherwise the number goes up.
- An overturned answer passes, or ends its question, as the other ruling would have when it was recorded. So if nobody could have taken a rebound then, there's none, even if a quizzer has since been seated or brought back by a correction.
- A late arrival changes neither the question's number nor whether a rebound is open. The replacement for a question that's thrown out has its number, and no team has tried it.
- Without rebounds, no question passes, no try cancels another, and every right answer is worth 20.

Who may answer after a late arrival, a correction or a replacement has no proof of its own, beyond the one for when an answer is accepted. It's tested against scoring by hand.

**Proved of corrections** (src/correction_proofs.stet and moves.stet):
- A correction is refused if the teammate had retired by then, or would retire before a later answer of theirs that counts. A canceled try of theirs, right or wrong, doesn't block it, unless it was at a tie-breaker.
- The teammate gains one mark, the quizzer who had it loses one, and nobody else's marks change.
- Every entry keeps its ruling, its challenge, its number and whether it's a rebound.
- No other team's score changes, and the team's own changes only by its bench bonuses.
- Straight after a correction, it can be corrected back. If it was that answer's first correction, the sheet is then just as it was.

Which entry then shows the bonus, the name in "first recorded as", and the reason that's given for a refusal are only tested.

**Proved of privacy** (src/privacy.stet): someone who is waiting is refused each request about a team, a roster or a match, and the refusal is the same whatever the league holds, though its speed may not be. That covers today's requests, which are listed in that file by hand, apart from the organizers' own, which Stet's library guards. The compiler also checks that a quizzer's name can be fetched only for a member who has been let in.

**Checked on every save:** no official coaches in their own unfinished match, and that check is proved to miss no change. These are checked too, with no proof: no two teams share a name, no quizzer has two seats, and only an organizer sets someone else's name. That no two quizzers have the same id rests on the library's ids.

**Only tested,** besides the screens and accounts:
- Visitors see nothing, and only organizers see email addresses. Refusing someone who is waiting takes no disk.
- The standings are added up and ranked correctly.
- A team, a roster or a match's details are saved as they were sent.
- No two teams, or two quizzers on a team, have names that look alike.
- Data from before rebounds and before corrections opens and plays on.

Chromium measures that a whole match fits on the projector. On an upright touch screen, it measures that the scorekeeper has three benches of four in view, that no seat moves during play, and that every column of the score sheet can be read beside the longest names. The tests also compare random matches and seasons with scoring by hand, look for leaks in every route, and play scenes with several people at once, lost replies and crashes.

## Finding your way
- **A match:** src/plays.stet, scoring.stet, sheet.stet and moves.stet are plain functions. No score is saved, since each is worked out from the plays.
- **The server:** src/state.stet has the data, rules.stet how it may change, and access.stet who may do what. routes.stet lists the files that the page calls, and doorway.stet keeps the writes of those who are waiting from reaching them.
- **What's claimed:** the files that end in _specs say what the claims mean, and those that end in _proofs prove more. None of them runs.
- **The page** starts in site/src/app.stet. It uses Stet's look, data tables, sortable list, comboboxes, dialogs, menus, tabs, toasts and shortcuts. It leaves out tooltips, since coaches are mostly on phones, which can't hover. The benches and the play by play are plain lists, since they have no columns to sort or filter.

## Putting it online
Stet's pages are experimental, and `stet doc KNOWN.pages` lists their known bugs.

For a hosting service, run `stet release --verify --target x86_64-linux-gnu` and then `stet deploy docker`, which adds a Dockerfile and out/backup. Ship everything in out/, and give it these settings. `stet doc DEPLOY BACKUPS` has the rest. Back up before you deploy a new release, since an earlier one may refuse the data that it writes.
- HOST=0.0.0.0 serves other machines, and PORT is 8080 by default. HOSTS lists the names that people call it by, separated by commas, such as notes.example.com or a router's nas.lan or nas.fritz.box. The server refuses any other, apart from an address or a local name such as localhost.
- STET_BEHIND_PROXY=https says that a proxy in front of it handles TLS. With no proxy, as on a local network, set it to `none`. Passwords and cookies then travel unencrypted.
- DATA is the folder that it saves in, which has to be on a disk that lasts. After the first start, set DATA_THERE=1, so that it won't start empty if that disk is missing. Back it up with `out/backup --from FOLDER --to NEW_FOLDER`, and never with cp.
- ADMIN_EMAIL and ADMIN_PASSWORD add an admin. Use an address that's yours, since its mail can reset the password. If no admin can sign in, a new address adds another.
- SMTP is the mail relay's HOST:PORT, and SMTP_LOGIN is user:password@HOST if it needs a login. MAIL_FROM is the sender's address, and SITE_URL is where a mail's links lead.
