# Whole Bench Bible Quiz

This is a web app that keeps the score for a church youth quiz league. A quizzer retires with honors after four right answers, and a team earns bonuses by bringing more of its bench into play.

Organizers add teams and schedule matches. In a match, the scorekeeper taps who responded and whether they were right. Coaches see who is still eligible and can challenge the latest ruling, which the quizmaster then decides. Every screen follows along, including one for a projector, and final results go into the standings. [SPEC.md](SPEC.md) is the owner's brief, and [NOTES.md](NOTES.md) has the rest of the rules.

## Starting it
With Stet installed, run this in the project's folder:

    ADMIN_EMAIL=you@example.com ADMIN_PASSWORD=a-long-password stet run --watch

Once it has been built, open http://127.0.0.1:8081, and sign in with that address and password. They make you the league's first admin. Without them the server still starts, but has nobody to let people in. The league is saved in the folder data/.

## Scoring a first match
You can do this alone, as both the quizmaster and the scorekeeper.

1. Under **Teams**, press **Add a team**, name it Eagles, and press **Add team**. It needs no coach. Add the quizzers Abby, Ben and Caleb. Then add the Lions in the same way, with Eli and Faith.
2. Under **Matches**, press **Schedule a match**. Give it the title Round 1, any time, and 8 questions, and leave **Rebounds** on. Choose the Eagles and then the Lions, choose yourself as both officials, and press **Schedule**.
3. Open Round 1, and press **Start the match**.
4. For each row below, tap the quizzer and then the ruling.

| Question | Tap | Eagles | Lions | What happens |
|-|-|-|-|-|
| 1 | Abby, **Right** | 20 | 0 | A right answer is worth 20. |
| 2 | Ben, **Wrong** | 20 | 0 | A miss costs nothing, and the screen says "Rebound for Lions". |
| 2 | Eli, **Right** | 20 | 10 | A rebound is worth 10. |
| 3 | Ben, **Right** | 40 | 10 | |
| 4 | Caleb, **Right** | 70 | 10 | He's the third Eagle to score, which earns a bench bonus of 10. |
| 5 | Abby, **Right** | 90 | 10 | |
| 6 | Abby, **Right** | 110 | 10 | |
| 7 | Abby, **Right** | 130 | 10 | That's her fourth, so she retires with honors. |
| 8 | Faith, **Right** | 130 | 30 | The screen says "Awaiting the result". |

Now press **Make the result final**, and then **Make it final**. The screen says "Won by Eagles", at 130 to 30, and "Honors go to Abby". Under **Standings**, the Eagles are first, with a win and 130 points.

If you slip during a match, **Take back** removes the latest entry, and **Correct** in the play by play gives an answer to a teammate. A challenge needs a coach with an account of their own, so invite one under **People**, and name them on their team. `stet run` prints the invitation's link instead of mailing it.

## What's proved, and what's only tested
The server is proved to keep the four rules of SPEC.md:
1. **No answer is recorded while a challenge is open.** Nor is one taken back or corrected.
2. **Only the quizmaster decides a challenge.** They never decide their own, and a decision never changes.
3. **A retired quizzer can't score.** Nobody has an answer that counts after their fourth right one or their third wrong one.
4. **Overturning an answer reverses any bonus or retirement that it caused.** Each score and retirement is then what it would be had the ruling gone the other way.

These are proved too:
- **Who may change what.** Only the people whom NOTES.md names can change a team, a roster or a match, and a final result is never edited, though an organizer can delete it. This covers requests that are added later (src/rules.stet).
- **Screens that are out of date.** No request from one changes an answer, a challenge or a result, or deletes a match (src/main.stet).
- **Each of today's steps of a match** is accepted exactly when the rules allow it, and changes nothing but that match (src/officiating.stet).
- **The scoring.** Answers, rebounds and bonuses earn the points above, no team tries a question twice, and a question that's thrown out counts for nothing. A correction changes no ruling, and no other team's score.
- **Rosters** keep to their limits, and nobody who is seated is removed, or is renamed during the match.
- **Privacy.** Someone who is waiting to be let in gets the same refusal whatever the league holds. That covers the requests that are listed in src/privacy_proofs.stet, and Stet's library guards the organizers' own.

`stet prove --list-claims` gives every claim exactly. The proofs take it as given who is signed in and what role they have, and that the disk gives back what was saved. Most don't rule out a request that crashes, which then saves nothing.

A few rules are checked on every save instead: no official coaches in their own unfinished match, no two teams share a name, no quizzer has two seats, and only an organizer sets someone else's name.

**These are only tested:** the screens, accounts and roles, the standings' totals and ranking, saving a team's or a match's details as they were sent, which names look alike, the words of each refusal, and opening data from earlier releases. The tests compare random matches and seasons with scoring by hand, look for leaks in every route, and play scenes with several people at once, lost replies and crashes. Chromium measures the projector and the scorekeeper's phone, with touch emulated and not on a real phone.

## Limits
- Two answers that were swapped between teammates can't be corrected if either correction alone would have a retired quizzer answer.
- Once a tie-breaker has been challenged it can't be taken back, so nothing can be corrected, even a slip that caused the tie.
- If a correction brings a quizzer back, and a right answer from before that is then overturned, their team gets no rebound unless someone could have taken it at the time.
- Correcting the latest answer clears any reason that a coach is typing to challenge it.
- Seating a late arrival takes one tap and can't be undone, so a stray one can cost a team its "Whole bench".
- The desk's keys reach nine seats of a bench, so "a 1 2" picks the first. Keys that name no seat leave the last pick as it was.
- A small phone on its side has room for about one row of quizzers. On a screen that's 768 or more wide, the seats can shift during play.
- An organizer who coaches can delete a result that their team lost, or disable a rival coach's account.
- Names are compared without their case, extra spaces or invisible characters. But letters from other alphabets that look like ours, such as a Cyrillic "а", may still make two names different.

## Working on it
    stet test --scripts    # the tests, which need Node 22.15 or later, and Chromium
    stet prove             # the proofs
    slow/stale_steps.sh    # checks that the proofs refuse new steps that ignore a stale screen
    stet accept            # records the saved types, after they change

[AGENTS.md](AGENTS.md) says what to keep in mind as you change the code.
- **A match** is in src/plays.stet, scoring.stet, sheet.stet and moves.stet, which are plain functions. No score is saved, since each is worked out from the plays.
- **The server's data** is in src/state.stet. rules.stet says how it may change, and access.stet who may do what. routes.stet lists the files that the page calls, and doorway.stet keeps the writes of those who are waiting from reaching them.
- **The claims** about a function are at its top. The files that end in _specs say what they mean, and those that end in _proofs prove more. Nothing in those files runs.
- **The tests** are in the .tests files, and the helpers that they share are in src/helpers.
- **The page** starts in site/src/app.stet. It uses Stet's look, data tables, sortable list, comboboxes, dialogs, menus, tabs, toasts and shortcuts. It leaves out tooltips, since coaches are mostly on phones, which can't hover. The benches and the play by play are plain lists, since they have no columns to sort or filter.

## Putting it online
Stet's pages are still experimental. For a hosting service, run `stet release --verify --target x86_64-linux-gnu` and then `stet deploy docker`, which adds a Dockerfile and out/backup. Ship everything in out/, and give it these settings. `stet doc DEPLOY BACKUPS` has the rest. Back up before you deploy a new release, since an earlier one may refuse the data that it writes.
- HOST=0.0.0.0 serves other machines, and PORT is 8080 by default. HOSTS lists the names that people call it by, separated by commas, such as notes.example.com or a router's nas.lan or nas.fritz.box. The server refuses any other, apart from an address or a local name such as localhost.
- STET_BEHIND_PROXY=https says that a proxy in front of it handles TLS. With no proxy, as on a local network, set it to `none`. Passwords and cookies then travel unencrypted.
- DATA is the folder that it saves in, which has to be on a disk that lasts. After the first start, set DATA_THERE=1, so that it won't start empty if that disk is missing. Back it up with `out/backup --from FOLDER --to NEW_FOLDER`, and never with cp.
- ADMIN_EMAIL and ADMIN_PASSWORD add an admin. Use an address that's yours, since its mail can reset the password. If no admin can sign in, a new address adds another.
- SMTP is the mail relay's HOST:PORT, and SMTP_LOGIN is user:password@HOST if it needs a login. MAIL_FROM is the sender's address, and SITE_URL is where a mail's links lead.
