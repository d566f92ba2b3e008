# Reviews

## 2027-01-09, after corrections (7ea6ed9)
The Eagles are Abby, Ben, Caleb and Dina, and the Lions are Eli, Faith and Gabe. "Abby+" is a right answer, "Abby-" a wrong one, and "none" is "No answer". A match has 20 questions and rebounds unless it says otherwise.

### What was tried
All of this was on the built server, with its page in Chromium, and none of it went wrong except as listed below.
- 150 random matches, with some 13,000 answers, corrections, challenges, decisions, take-backs and late arrivals, were compared with a separate scorer. So were the score sheets of 25 of them.
- A stranger, a double click, five different steps sent at once, and a correction while "Make it final" or "Delete" was being confirmed. The server was killed after a correction, and started again with an answer waiting.
- Three benches of twenty with 40-character names, on the projector and on a phone. A full sheet of 200 entries, 268 accounts, odd names, and the years 1 and 9999.
- The desk's keys in dialogs and menus, an edit that's open as the match starts, and invitations to addresses that are already known.

### Bugs, worst first
1. **An answer that was thrown out blocks a correction for good, so a retired quizzer scores again.**
   - **Input:** Abby+ Caleb+ Ben+ Abby+ Abby+ Abby+, where question 2 was really Abby's. A coach challenges question 6, since Abby already had four, and the quizmaster throws it out. The scorekeeper corrects question 2 to Abby.
   - **Right answer:** it's accepted, with Eagles 100, no bonus, and honors for Abby. The same correction gives that if it's made before question 6. NOTES.md says that every try at a thrown-out question "counts for nothing", and that answers before a challenged or canceled one can be corrected. Its open question does refuse a correction for a later answer, but "since a retired quizzer can't score", and this answer scored nothing.
   - **What it did:** it refused, with "That would retire that quizzer before a later answer of theirs." That later answer can't be corrected or taken back, so there's no way out. The Eagles keep 110, with a bonus that they didn't earn. Abby is still "Eligible", and her answer to the replacement, her fifth right one, makes it 130.
   - A canceled miss does the same. After Faith- none Eli- none Eli- none Eli- Abby+, with the last question thrown out, question 1 can't be corrected to Eli.
2. **On a phone, a long team name hides the score sheet's numbers, and a total can read 100 too low.**
   - **Input:** a team named "FIRST PRESBYTERIAN CHURCH SENIOR HIGH B", which is 39 of the 40 characters allowed, leads the Lions by 150 to 70. A coach opens "Score sheet" on a phone 390 wide, and scrolls to the totals.
   - **Right answer:** 150 and 70, as on the benches above it.
   - **What it did:** the names cover all but two digits of the rest of the table, so the totals read 50 and 70. At 360 wide, they cover the totals altogether. "First Presbyterian Church Senior High", in mixed case, leaves room at 390.

### For the owner to decide
Each of these was seen, and may be what you want.
- **Two swapped answers may be impossible to mend.** A team seats only Mo and Ned, each has four right, and one answer of each was tapped for the other. Both corrections are refused.
- **A slip that caused a tie stays, once a tie-breaker has been challenged.** In a match of six questions, Abby+ Ben+ Ben+ Eli+ Eli+ Eli+ is 60 to 60, but question 2 was Caleb's, so the Eagles really won. Even if the quizmaster throws the tie-breaker out, it can't be taken back, and nothing can be corrected.
- **A quizzer whom a correction brings back can miss a rebound.** Mo and Ned are both retired when Abby is ruled right. A correction makes Ned eligible, and then Abby's answer is overturned. The question ends, and his team gets no rebound, though it does if the scorekeeper takes her answer back and records a miss. You chose this for a late arrival, but Ned was seated all along.
- **A correction wipes what a coach is typing.** If the latest answer is corrected to a teammate, a half-typed reason for challenging it is cleared without a word, though the ruling is the same.
- **The keys can score for the wrong child on a bench of ten or more.** Typing "a 1 2 r" for the twelfth seat records a right answer for the first. The list of keys stops at nine.
- **Organizers can do a lot to a rival.** One who coaches can delete a result that their team lost, as NOTES.md says. They can also disable another team's coach, which NOTES.md's table doesn't list.
- **Two quizzers can still look the same,** such as "Pam" with a Latin and a Cyrillic "a", as README.md says. The scorekeeper can't tell them apart.
