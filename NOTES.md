# Notes

## Open questions
There are none.

## Rules that must always hold

### Who may see and do what
| Person | May |
|-|-|
| A visitor, or someone who has joined and is waiting | See nothing of the league, since its quizzers are children |
| A member | See every team, match and standing |
| A team's coach | Also keep that team's roster, and challenge the latest ruling in its matches |
| A match's scorekeeper | Also start it, seat a late arrival, record its answers, take back a slip, and correct who gave an answer |
| A match's quizmaster | Also start it, seat a late arrival, decide its challenges, and make its result final |
| An organizer | Let people in, see their email addresses, disable a member's account, keep the teams and rosters, schedule matches and name their officials |
| An admin | Do what an organizer may, and give out roles |

An organizer or an admin has no say in a match unless they're named as one of its officials. Quizzers don't have accounts.

Anyone may join and wait. Someone who is waiting, even if they were once a member, can't change their name, and is told that they can once they've been let in. They can still sign in and out, and change or reset their password, and the screen that tells them to wait has "Sign out" and a link to their account. Any other write of theirs is refused, and saves nothing.

An organizer who coaches is trusted like any other, but never decides their own challenge. So they can delete a result that their team lost, or hand their team to someone else and become an official of its match.

### In a match
1. Four right answers retire a quizzer with honors, and three wrong ones end their match.
2. No quizzer has an answer that counts after they retire, and a canceled try is never taken for one. The scorekeeper goes by names, so nobody who is seated is renamed until the match is final.
3. A team earns a bonus when its third different member gets one right, and again for each later one.
4. Only the scorekeeper records an answer or takes one back, and only at the end of the sheet. No answer is rewritten, except that the scorekeeper, and nobody else, may correct which of a team's quizzers gave it.
5. Only the coach of a team in the match can challenge, and only the latest ruling. A challenge stays as it was made.
6. No answer is recorded, taken back or corrected while a challenge is open.
7. Only the quizmaster decides a challenge, never their own, and nobody can undo that decision.
8. Overturning an answer also reverses any bonus or retirement that it caused.
9. Only the quizmaster makes a result final, never during a challenge, and it doesn't change after that.
10. Nobody is an official of an unfinished match in which they coach.
11. No step, today's or a later one, changes answers, challenges or a result from a screen that's out of date. So nothing is recorded, taken back, corrected, challenged, decided or made final from one, and no match is deleted. Starting a match and seating a late arrival are exempt.
12. Each seat is for a quizzer on the roster of one of the match's teams.
13. The projector shows every score, seated quizzer and bonus row without scrolling.
14. No team tries a question twice, and at most one answer to it scores.
15. A question that's thrown out leaves no points, bonus, miss or retirement behind.
16. A match without rebounds has one entry for each question: a miss ends it, and every right answer is worth 20. Every match that was saved before there were rebounds is one of those.
17. A correction never changes a ruling, or another team's score.
18. No team has more than 20 quizzers playing, or seats more than 20 in a match, late arrivals included.
19. On the scorekeeper's phone, no seat moves as a rebound opens or ends.

## Other rules
- A right answer is 20 points, or 10 on a rebound, and a bench bonus is 10. A wrong answer costs nothing, and honors add nothing. The numbers are in share/rulebook.stet. Scores are worked out from the answers, so changing a number would rescore old matches too.
- A match has two or three teams, and from 1 to 50 questions. One person may be both of its officials.
- A match can start once it has both officials, neither has left the league, and each team has a quizzer who is playing. Those quizzers are seated, and stay seated whatever happens to the roster.
- Starting a match and deleting a team take things as they are when the press arrives. So a start seats those who are playing by then, and a team goes with its whole roster, even a quizzer who has just been added.
- After the last question, teams that are tied for the lead may take tie-breakers until one is ahead. The quizmaster may instead let the tie stand, or end a match early once a question has been asked.
- A ruling is challenged once, and the quizmaster's decision is final. A coach may challenge any number of rulings, including another team's.
- Besides letting a ruling stand or overturning it, the quizmaster may throw the question out. Every try at it then counts for nothing, and another is asked in its place, which is open to every team that the original was.
- An overturned answer counts as if it had been ruled the other way, so it can also bring a bonus or a retirement.
- The scorekeeper may take entries back, one at a time, as far as the last ruling that was challenged. That can undo a retirement, and leaves no mark on the sheet. The question is then open to those it was open to before.
- Once "no answer" is recorded, the ruling before it can't be challenged. When a slip is taken back, the one before it is the latest again.
- The scorekeeper's desk takes no entry until the one before it is saved, and says so.
- On the projector, the title and each remark get one line, and end in "…" if they need more. The match's own screen shows them whole, except on the scorekeeper's phone. Names are never cut short: they wrap, and the type shrinks if they need the room. A match with short names keeps the full size.
- On a touch screen of 390 by 800, the scorekeeper sees three benches of four with short names, the question and the buttons all at once, whoever the quizmaster is. To make room, the title gets one line and may end in "…", and the line with the day, the room and the officials scrolls sideways. A decided challenge's remarks get one line each there, and are whole in the play by play. With three benches, a seat shows its marks until the quizzer retires, and then "Honors" or "Out".
- The scorekeeper's phone is any screen that's under 768 wide. There, the question and the latest ruling share a box of one height, which scrolls if long names or a long challenge need more. If they're the quizmaster too, the button for the result is beside the question, and the form for a decision takes the desk's place while a challenge is open.
- A score sheet holds 200 entries, counting each try, each "no answer", tie-breakers and questions that were thrown out. The 200th ends its question.
- On the score sheet, a long name wraps, so that on a phone every column scrolls wholly into view beside the names.
- Wherever an answer's points are shown, they leave out the bench bonus, as in "Right +10" and "Bench bonus +10". On the score sheet, each team has a row for its bonuses.
- A match's teams, its number of questions and whether it has rebounds are fixed when it starts. Its officials can be replaced until it's final, so a dead phone can't leave a challenge open for good.
- A match's day and time are those on the wall where it's played. They may be in the past, so that a paper sheet can be entered later.
- An organizer can delete a match, even a final one, unless a challenge is open.
- No two teams have the same name, and nor do two quizzers on one team. Case, extra spaces and invisible characters don't make a name different.
- A roster holds 200, counting those who sit out. A new quizzer is playing, so a team that has 20 playing first sits one out. Whatever would pass a limit is refused, and the person is told which. A full bench's late arrivals are still offered, and are refused.
- A team that's in a match can't be deleted. A quizzer who has been seated can't be removed, but can sit out, or be renamed between matches. Renaming a quizzer changes old results too.
- Standings count only final matches. Teams rank by wins, then ties, then points. Quizzers rank by right answers, then by fewest wrong ones. Bench bonuses belong to the team.
- "Whole bench" counts only those who were seated, so a team that seats one quizzer can earn it.

### Rebounds
- An organizer chooses them for each match, and the form for a new match has them on. The match's screen says whether it has them.
- After a wrong answer, the same question is open to any eligible quizzer of a team that hasn't tried it. It ends with a right answer, with "no answer", or when no team that may try it has anyone eligible. Only then does the number go up.
- One "no answer" ends a rebound for all the teams that it's open to.
- A late arrival may take an open rebound, but never reopens a question. That holds even if they're seated after a right answer which is then overturned.
- Apart from its points, a rebound counts like any answer: toward honors, going out, the bench bonus and the standings.
- The last question's rebound is open to teams that are behind too, and comes before any tie-breaker. A tie-breaker passes only among those tied for the lead.
- A result can't be made final while a rebound is open.
- A miss can be challenged until its rebound is recorded, and the rebound waits for the decision.
- A miss that's overturned ends the question, and earns what that try was worth. A right answer that's overturned passes like any miss.
- Throwing a question out also cancels a try whose challenge was already decided, though that decision stays on the sheet.
- The match's screen and the projector name the teams that a rebound is for, leaving out any that has nobody eligible, and dim the other benches. The play by play marks rebounds and canceled tries.
- The score sheet keeps all tries at a question in one column. A question that's thrown out keeps its empty column, and its replacement gets another.

### Corrections
- The scorekeeper has "Correct" beside each answer in the play by play, and chooses another seated quizzer of the same team. That may be a late arrival, even for an answer from before they were seated.
- The ruling, the question's number, whether it was a rebound, and all other entries stay as they were. Marks, honors, going out, bench bonuses, scores and the standings follow the corrected name.
- The play by play shows the new name, and "first recorded as" the original, however often it's corrected. Going back to the original removes that note.
- "No answer" can't be corrected, and nor can an answer that was challenged or canceled. Earlier ones can. A corrected answer can still be challenged while it's the latest.
- Nothing can be corrected once the result is final, or while a tie-breaker is on the sheet, even one that nobody answered or that was thrown out. Until then, a correction after the last question can make a tie or break one.
- A correction is refused if the teammate had already retired, or would have before a later answer of theirs that counts. If that later answer is a slip too, it can be corrected first. A canceled try, right or wrong, isn't such an answer, and stays on the sheet as it was.
- A correction isn't an entry, so "Take back" still removes the latest entry, and a full sheet can be corrected.
- A correction that's refused changes nothing, and the scorekeeper is told why.
- A correction neither reopens a question nor ends one. If it retires the last quizzer who could take an open rebound, the screens say that nobody is left for it, and the scorekeeper ends it with "No answer".
