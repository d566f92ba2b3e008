# Notes

## Rules that must always hold

### Who may see and do what
Each thing below is only for the people whose row allows it. Quizzers don't have accounts.

| Person | May |
|-|-|
| A visitor | Join, and wait to be let in. They see nothing of the league, since its quizzers are children |
| Someone who is waiting, even a former member | Sign in and out, and change or reset their password. They see nothing of the league either, and any other write of theirs, even to their name, is refused and saves nothing |
| A member | See every team, match and standing |
| A team's coach | Also keep that team's roster, and challenge the latest ruling in its matches |
| A match's scorekeeper | Also start it, seat a late arrival, record or take back an answer at the end of its sheet, and correct who gave one |
| A match's quizmaster | Also start it, seat a late arrival, decide its challenges apart from their own, and make its result final |
| An organizer | Let people in, see their email addresses, disable a member's account, keep the teams and rosters, schedule matches, name their officials, and delete them, even once they're final. They have no say in a match's play unless they're one of its officials, or coach in it |
| An admin | Do what an organizer may, give out roles, and demote or disable another admin |

Nobody is an official of an unfinished match in which they coach. An organizer who coaches is trusted like any other, so they can hand their team to someone else and become an official of its match.

### In a match
1. Four right answers retire a quizzer with honors, and three wrong ones end their match. No quizzer has an answer that counts after they retire, and a canceled try is never taken for one.
2. A team earns a bonus when its third different member gets one right, and again for each later one.
3. While a challenge is open, no answer is recorded, taken back or corrected, and the match isn't made final or deleted.
4. A challenge stays as it was made, and nobody can undo its decision or change a final result.
5. An overturned answer counts as if it had been ruled the other way, which can reverse or bring a bonus or a retirement. A question that's thrown out leaves no points, bonus, miss or retirement behind.
6. No answer is rewritten, except by a correction of which teammate gave it. That never changes a ruling, or another team's score.
7. No team tries a question twice, and at most one answer to it scores.
8. A match without rebounds has one entry for each question: a miss ends it, and every right answer is worth 20. Every match that was saved before there were rebounds is one of those.
9. No step, today's or a later one, changes answers, challenges or a result, or deletes a match, from a screen that's out of date. Starting a match and seating a late arrival are exempt.
10. Each seat is for a quizzer on the roster of one of the match's teams. The scorekeeper goes by names, so nobody who is seated is renamed until the match is final.
11. A roster holds 200, counting those who sit out. At most 20 of them are playing, and a team seats at most 20 in a match, late arrivals included. Whatever would pass a limit is refused, and the person is told which.
12. The projector shows every score, seated quizzer and bonus row without scrolling.
13. On the scorekeeper's phone, which is any screen that's under 768 wide, no seat moves as a rebound opens or ends.

## Other rules

### Teams and standings
- No two teams have the same name, and nor do two quizzers on one team.
- A new quizzer is playing, so a team with a full bench first sits one out.
- A quizzer who has been seated can't be removed, but can sit out, or be renamed between matches. Renaming a quizzer changes old results too.
- A team that's in a match can't be deleted. Any other goes with its whole roster, even a quizzer who was added just before the press.
- Standings count only final matches. Teams rank by wins, then ties, then points. Quizzers rank by right answers, then by fewest wrong ones. Bench bonuses belong to the team.
- "Whole bench" counts only those who were seated, so a team that seats one quizzer can earn it.

### Arranging and starting a match
- A match has two or three teams, and from 1 to 50 questions. Those, and whether it has rebounds, are fixed when it starts. Its officials can be replaced until it's final, so a dead phone can't leave a challenge open for good.
- Its day and time are those on the wall where it's played. They may be in the past, so that a paper sheet can be entered later.
- It can start once it has both officials, neither has left the league, and each team has a quizzer who is playing. Those who are playing when the press arrives are seated, and stay seated whatever happens to the roster.

### Answers and the result
- Honors add no points. The numbers are in share/rulebook.stet, and changing one would rescore old matches too.
- The scorekeeper may take entries back, one at a time, as far as the last ruling that was challenged. That can undo a retirement, and leaves no mark on the sheet. The question is then open to those it was open to before.
- A score sheet holds 200 entries, counting each try, each "no answer", tie-breakers and questions that were thrown out. The 200th ends its question.
- After the last question, teams that are tied for the lead may take tie-breakers until one is ahead. The quizmaster may instead let the tie stand, or end a match early once a question has been asked, but never while a rebound is open.

### Challenges
- A ruling is challenged only once. A coach may challenge any number of rulings, including another team's.
- A ruling can be challenged until the next entry is recorded, even a rebound or "no answer". When that's taken back, the ruling is the latest again.
- Besides letting a ruling stand or overturning it, the quizmaster may throw the question out. That cancels every try at it, even one whose own challenge was decided, though that decision stays on the sheet. Its replacement is open to every team that the original was.
- A miss that's overturned ends the question, and earns what that try was worth. A right answer that's overturned passes like any miss.

### Rebounds
- An organizer chooses them for each match, and the form for a new match has them on.
- After a wrong answer, the same question is open to any eligible quizzer of a team that hasn't tried it. It ends with a right answer, with one "no answer" for all of those teams, or when none of them has anyone eligible. Only then does the number go up.
- Apart from its points, a rebound counts like any answer: toward honors, going out, the bench bonus and the standings.
- A late arrival may take an open rebound, but never reopens a question. That holds even if they're seated after a right answer which is then overturned.
- The last question's rebound is open to teams that are behind too, and comes before any tie-breaker. A tie-breaker passes only among those tied for the lead.

### Corrections
- An answer can go to any other seated quizzer of its team, even one who arrived after it was given. Marks, honors, going out, bench bonuses, scores and the standings follow the corrected name.
- "No answer" can't be corrected, and nor can an answer that was challenged or canceled. Earlier ones can. A corrected answer can still be challenged while it's the latest.
- Nothing can be corrected while a tie-breaker is on the sheet, even one that nobody answered or that was thrown out. Until then, a correction after the last question can make a tie or break one.
- A correction is refused if the teammate had already retired, or would have before a later answer of theirs that counts. If that later answer is a slip too, it can be corrected first. A correction that's refused changes nothing, and the scorekeeper is told why.
- A correction isn't an entry. It can be made on a full sheet, and "Take back" doesn't undo it. It changes no other entry, and neither reopens a question nor ends one. If it retires the last quizzer who could take an open rebound, the screens say that nobody is left for it, and the scorekeeper ends it with "No answer".
- The play by play shows the new name, and "first recorded as" the original, however often it's corrected. Going back to the original removes that note.

### Screens
- Someone who is waiting is told so, on a screen that has "Sign out" and a link to their account. There they're told that they can change their name once they've been let in.
- A match's screen says whether it has rebounds. It and the projector name the teams that a rebound is for, leaving out any that has nobody eligible, and dim the other benches. The play by play marks rebounds and canceled tries.
- The scorekeeper's desk takes no entry until the one before it is saved, and says so. "Seat a late arrival" offers everyone who has no seat, even for a bench that's full.
- Wherever an answer's points are shown, they leave out the bench bonus, as in "Right +10" and "Bench bonus +10".
- The score sheet has a row for each team's bonuses, and keeps all tries at a question in one column. A question that's thrown out keeps its empty column, and its replacement gets another. A long name wraps, so that on a phone every column scrolls wholly into view beside the names.
- On the projector, the title and each remark get one line, and end in "…" if they need more. The match's own screen shows them whole, except on the scorekeeper's phone. Names are never cut short: they wrap, and the type shrinks if they need the room. A match with short names keeps the full size.
- The scorekeeper's phone gives up room so that, on a touch screen of 390 by 800, three benches of four with short names, the question and the buttons are all in view, whoever the quizmaster is:
  - The title gets one line and may end in "…", and the line with the day, the room and the officials scrolls sideways.
  - The question and the latest ruling share a box of one height, which scrolls if they need more. A decided challenge's remarks get one line each, and are whole in the play by play.
  - With three benches, a seat shows its marks until the quizzer retires, and then "Honors" or "Out".
  - If the scorekeeper is the quizmaster too, the button for the result is beside the question, and the form for a decision takes the desk's place while a challenge is open.
