# Reviews
The four bugs below have since been mended, and so has the roster that filled up. The owner has kept the rest, which README.md lists among its limits.

## 2027-01-09, after corrections (7ea6ed9)
The Eagles are Abby, Ben, Caleb and Dina, and the Lions are Eli, Faith and Gabe. "Abby+" is a right answer, "Abby-" a wrong one, and "none" is "No answer". A match has 20 questions and rebounds unless it says otherwise.

### What was tried
All of this was on the built server, with its page in Chromium, and none of it went wrong except as listed below.
- 150 random matches, with some 13,000 answers, corrections, challenges, decisions, take-backs and late arrivals, were compared with a separate scorer. So were the score sheets of 25 of them.
- A stranger, a double click, five different steps sent at once, and a correction while "Make it final" or "Delete" was being confirmed. The server was killed after a correction, and started again with an answer waiting.
- Three benches of twenty with 40-character names, on the projector and on a phone. A full sheet of 200 entries, 268 accounts, odd names, and the years 1 and 9999.
- The desk's keys in dialogs and menus, an edit that's open as the match starts, and invitations to addresses that are already known.

### Bugs, worst first
1. **An answer that was thrown out blocks a correction for good, so a retired quizzer scores again.**
   - **Input:** Abby+ Caleb+ Ben+ Abby+ Abby+ Abby+, where question 2 was really Abby's. A coach challenges question 6, since Abby already had four, and the quizmaster throws it out. The scorekeeper corrects question 2 to Abby.
   - **Right answer:** it's accepted, with Eagles 100, no bonus, and honors for Abby. The same correction gives that if it's made before question 6. NOTES.md says that every try at a thrown-out question "counts for nothing", and that answers before a challenged or canceled one can be corrected. Its open question does refuse a correction for a later answer, but "since a retired quizzer can't score", and this answer scored nothing.
   - **What it did:** it refused, with "That would retire that quizzer before a later answer of theirs." That later answer can't be corrected or taken back, so there's no way out. The Eagles keep 110, with a bonus that they didn't earn. Abby is still "Eligible", and her answer to the replacement, her fifth right one, makes it 130.
   - A canceled miss does the same. After Faith- none Eli- none Eli- none Eli- Abby+, with the last question thrown out, question 1 can't be corrected to Eli.
2. **On a phone, a long team name hides the score sheet's numbers, and a total can read 100 too low.**
   - **Input:** a team named "FIRST PRESBYTERIAN CHURCH SENIOR HIGH B", which is 39 of the 40 characters allowed, leads the Lions by 150 to 70. A coach opens "Score sheet" on a phone 390 wide, and scrolls to the totals.
   - **Right answer:** 150 and 70, as on the benches above it.
   - **What it did:** the names cover all but two digits of the rest of the table, so the totals read 50 and 70. At 360 wide, they cover the totals altogether. "First Presbyterian Church Senior High", in mixed case, leaves room at 390.

### For the owner to decide
Each of these was seen, and may be what you want.
- **Two swapped answers may be impossible to mend.** A team seats only Mo and Ned, each has four right, and one answer of each was tapped for the other. Both corrections are refused.
- **A slip that caused a tie stays, once a tie-breaker has been challenged.** In a match of six questions, Abby+ Ben+ Ben+ Eli+ Eli+ Eli+ is 60 to 60, but question 2 was Caleb's, so the Eagles really won. Even if the quizmaster throws the tie-breaker out, it can't be taken back, and nothing can be corrected.
- **A quizzer whom a correction brings back can miss a rebound.** Mo and Ned are both retired when Abby is ruled right. A correction makes Ned eligible, and then Abby's answer is overturned. The question ends, and his team gets no rebound, though it does if the scorekeeper takes her answer back and records a miss. You chose this for a late arrival, but Ned was seated all along.
- **A correction wipes what a coach is typing.** If the latest answer is corrected to a teammate, a half-typed reason for challenging it is cleared without a word, though the ruling is the same.
- **The keys can score for the wrong child on a bench of ten or more.** Typing "a 1 2 r" for the twelfth seat records a right answer for the first. The list of keys stops at nine.
- **Organizers can do a lot to a rival.** One who coaches can delete a result that their team lost, as NOTES.md says. They can also disable another team's coach, which NOTES.md's table doesn't list.
- **Two quizzers can still look the same,** such as "Pam" with a Latin and a Cyrillic "a", as README.md says. The scorekeeper can't tell them apart.

## 2027-01-09, a second look at the same code (4720542)
The names and scripts are as above, and the Rams are Hope, Ian, Jude and Kim. The two bugs above haven't been mended. I found no wrong score, lost data or leak, and two smaller bugs on the scorekeeper's phone.

### What was tried
All of this was on the built server, with its page in Chromium, and none of it went wrong except as listed below.
- **Several seasons:** 2,000 final matches among 60 teams. The standings agreed with the matches' own figures, and took 57 ms. With 30 screens open, an answer reached the projector in about half a second. Also the standings' dates, search and pages, and older results that share a day and time.
- **Accounts:** an invited coach who joins instead, an organizer who reinvites or withdraws an invited admin, two admins who demote each other at once, a restart with a disabled admin's ADMIN_EMAIL, a quizmaster who is disabled mid-match, and a session that ends at the desk.
- **Failures:** invitations while the mail relay is down, through a restart and beside a bad address. A 50-second outage with an answer and a challenge waiting, a data file cut short, and a second server on the same folder.
- **Screens:** touch, a slow network, far time zones, markup in names, printing, six more sizes of projector, and a score sheet left open through each kind of change. Also a tap on "Challenge" just as the ruling changes, two organizers editing one match, and a roster that changes during a drag.
- **Not tried:** backups, since `stet deploy docker` needs a tool that this toolchain lacks.

### Bugs, worst first
1. **If one person is both officials, the benches on their phone jump by a seat as a rebound opens, so a tap picks the wrong child.**
   - **Input:** Sam is both quizmaster and scorekeeper, on a touch screen of 390 by 800. After Abby+, he records Ben as wrong. Just over half a second later he taps where Eli's name was, and then "Right".
   - **Right answer:** the rebound is Eli's, as it is with the same taps when someone else is quizmaster. NOTES.md lets one person be both, and src/phone.tests asks that the benches keep still, since "a bench that moved as a rebound opened would put another quizzer under the scorekeeper's thumb".
   - **What it did:** the benches moved up by 49 pixels, where a seat is 56 high, and the rebound was recorded for Faith. The desk does say "Faith answered" first, and it can be corrected. The benches move back when the rebound ends, and all this happens with three teams too.
2. **On a touch screen, the desk's buttons cover the bottom of three benches of four.**
   - **Input:** the Eagles, the Rams, and the Lions with a fourth quizzer, Hal, on a touch screen of 390 by 800. After Abby+ Ben+ Caleb+, a coach challenges with no reason given, and the ruling stands.
   - **Right answer:** NOTES.md says that on this phone the scorekeeper sees "three benches of four with short names, the question and the buttons all at once", even after a decided challenge. That holds in a window of the same size with a mouse.
   - **What it did:** the desk covered the last 40 pixels of the benches, which is most of their bonus rows. If the scorekeeper is also the quizmaster, it covered 88. Hal's and Kim's marks were then hidden, and a tap on the middle of Kim's seat picked nobody. Scrolling brings them into view.

### For the owner to decide
Each of these was seen, and may be what you want.
- **A roster can fill up for good.** Once 20 quizzers have been seated for a team, over however many seasons, it can't add another, even if all 20 have left and sit out. "A roster holds 20" counts them, and none can be removed. What's left is to start a new team, delete old results, or rename a former quizzer, which gives their record to the newcomer.
- **One stray tap seats a quizzer for good, and can cost a team its "Whole bench".** Mo, Ned and Pam each get one right, while Ray sits out. After the last question, an official taps Ray in "Seat a late arrival". Nothing asks first, and "Take back" doesn't undo it. The standings give the team no whole bench, and Ray a match that he never played.
- **The keys keep the last pick when the next one names no seat.** "a 1" picks Abby, "b 4" does nothing on a bench of three, and "r" then scores for Abby, who is on the other team.
- **A small phone on its side leaves room for about one row of quizzers.** At 667 by 331, the two bars and the desk take the rest, so most answers need a scroll.
