# Whole Bench Bible Quiz

Live scoring for a church youth quiz league. Four right answers retire a star with honors, and a team earns bonuses by bringing more of its bench into play.

Organizers add teams and schedule matches. In a match, the scorekeeper taps who responded and whether they were right, coaches see who is still eligible and can challenge the latest ruling, and the quizmaster decides. Every screen follows along, including one for a projector, and final results go into the standings. [NOTES.md](NOTES.md) has the rules, and the questions that the brief left open.

## Starting it
    ADMIN_EMAIL=you@example.com ADMIN_PASSWORD=a-long-password stet run --watch

Open http://127.0.0.1:8081 and sign in, and the first screen lists what to set up. `stet run` prints each invitation's link instead of mailing it. Without those two settings the server still starts, but has nobody to let people in. Admins give out roles, and can demote or disable each other.

    stet test --scripts    # the tests, which need Node 22.15 or later, and Chromium
    stet prove             # the proofs
    stet accept            # records the saved types, after they change

## What's proved, and what's only tested
**Proved for every mutation,** including any that's added later, and checked again on each save (src/rules.stet):
- No answer is recorded, changed or taken back while a challenge is open, and the match isn't deleted or made final.
- Only the scorekeeper changes a match's answers, only a coach in the match challenges, and only the quizmaster decides.
- A challenge is of the latest play. It's never withdrawn, and its decision never changes.
- Only the quizmaster makes a result final. It's never edited after that, though an organizer can delete the match.
- Only an organizer changes a team or arranges a match, and only its coach or an organizer changes a roster.

**Proved of the scoring** (src/scoring_proofs.stet, src/sheet.stet and src/moves.stet):
- A right answer adds 20 points to its team, or 30 if it's the first from a third or later member. A wrong answer or no answer changes no score, and nor does another team's.
- A quizzer with four right answers or three wrong ones has any further answer refused, so nobody ever has more. That's also checked whenever a sheet is changed or loaded, as is that no quizzer has two seats.
- After an answer is overturned, each score and retirement is what it would be had the ruling gone the other way. A question that's thrown out counts for nothing.
- A sheet that's under way accepts any eligible quizzer's answer, unless a challenge is open, the questions have run out or it's full. It accepts a challenge of any latest ruling that hasn't had one, and a decision on any open challenge.

**Checked on every save, but not proved:** no official coaches in their own unfinished match, and a match's teams exist.

**Only tested:** everything that the page shows, including the points beside each play; that a mutation saves the answer or decision that it was sent; counting a quizzer's answers, which the scoring proofs rely on; tie-breakers and standings; refusing a screen that's out of date; and that strangers see nothing. For that last one, the compiler also checks that quizzers' names are read through just one function, which takes a member who has been let in. The tests compare random matches with scoring by hand, and play scenes with several people at once, lost replies and crashes.

## Finding your way
- **A match:** src/plays.stet, scoring.stet, sheet.stet and moves.stet are plain functions. No score is saved, since each is worked out from the plays.
- **The server:** src/state.stet has the data, rules.stet how it may change, and access.stet who may do what. routes.stet lists the files that the page calls.
- **The page** starts in site/src/app.stet. It uses Stet's look, data tables, sortable list, comboboxes, dialogs, menus, tabs, toasts and shortcuts. It leaves out tooltips, since coaches are mostly on phones, which can't hover. The benches and the play by play are plain lists, since they have no columns to sort or filter.

## Putting it online
Stet's pages are experimental, and `stet doc KNOWN.pages` lists their known bugs.

For a hosting service, run `stet release --verify --target x86_64-linux-gnu` and then `stet deploy docker`, which adds a Dockerfile and out/backup. Ship everything in out/, and give it these settings. `stet doc DEPLOY BACKUPS` has the rest.
- HOST=0.0.0.0 serves other machines, and PORT is 8080 by default. HOSTS lists the names that people call it by, separated by commas, such as notes.example.com or a router's nas.lan or nas.fritz.box. The server refuses any other, apart from an address or a local name such as localhost.
- STET_BEHIND_PROXY=https says that a proxy in front of it handles TLS. With no proxy, as on a local network, set it to `none`. Passwords and cookies then travel unencrypted.
- DATA is the folder that it saves in, which has to be on a disk that lasts. After the first start, set DATA_THERE=1, so that it won't start empty if that disk is missing. Back it up with `out/backup --from FOLDER --to NEW_FOLDER`, and never with cp.
- ADMIN_EMAIL and ADMIN_PASSWORD add an admin. Use an address that's yours, since its mail can reset the password. If no admin can sign in, a new address adds another.
- SMTP is the mail relay's HOST:PORT, and SMTP_LOGIN is user:password@HOST if it needs a login. MAIL_FROM is the sender's address, and SITE_URL is where a mail's links lead.
