# Reviews

Each review describes the book as it was then. The three bugs below have since been fixed, and so have gaps 1 and 15.

## January 9, 2027, at c00db84

I found three bugs, in names and in what the board and the sheets show. I found no miscount of games, lost data, panic or leak of a file.

**What I tried**
- In scenes: notes against penalties, appeals, moves and late marks, midnight, dates from year 0 to 9999, odd names and addresses, double clicks, lost replies, a power cut, and rows or roles that change under an open page.
- On the built server: a stranger and each role on the files, a repeated request, several callers at once on a mark, a note, a report, its ending and a new game, and a restart after a kill. With 430 players, 1,032 cases and 1,800 games, nearly all still to be played, the seven main queries each took under 0.2 seconds.
- In Chromium, set to Tokyo time: scheduling, marking, noting, reporting, ruling, appealing and reducing.

The examples are in March 2027. Sam Hill is number 9 for the Herons and Eli is number 4. Otters at Herons is set for 7 PM on March 5, 6, 7, 12 and 13, as in `thursday_noon()`.

### Bugs, worst first

**1. An invisible character gives a suspended player a clean record under the same name.**
- *Input:* Sam gets one game on March 4. A Herons commissioner releases him. In Add players, they paste "Sam Hill" followed by a zero-width space (U+200B), with number 9.
- *Right answer:* It's refused. NOTES.md says that nobody is added under the name of a player who has games left, and that spaces make no difference. This isn't another spelling, since no reader can tell the two apart.
- *What it did:* It was accepted. The sheet for March 5 says "Nobody out" and clears "9 Sam Hill", and the Herons' page says "Nobody is sitting out". The log reads "added Sam Hill to Herons". U+200E, U+2060, U+00AD and U+202A with U+202C get through too, and pasted text can bring those by accident. Clubs have the same fault: "Herons" with U+200B is accepted beside "Herons", and so is "Grand River" with two spaces beside the one with one.

**2. At midnight, Tonight drops a game that's under way, and can say that a player who is out of it may play.**
- *Input:* Sam gets two games on March 4 at noon, and the Herons also have a game at 10 PM that night. His coach appeals at 11 PM. At 12:05 AM the game is still unmarked, and a referee looks at Tonight, either left open or opened afresh.
- *Right answer:* Sam is shown as out. NOTES.md says that a player who is out at face-off is shown as out for as long as that game is under way, whatever is appealed meanwhile. That's until 1 AM.
- *What it did:* At 11:58 PM the board said "1 out" and "Sits out: game 1 of 2". At 12:05 AM, still headed "Tonight", it had only March 5's game, with "Nobody out", "May play: under appeal" and "Suspended now: Nobody". The game under way was only counted in "1 earlier game isn't marked yet". His own page and that game's sheet still kept him out.

**3. After a move, an earlier sheet gives a player a number that they never wore for that club.**
- *Input:* Sam gets two games on March 4, and March 5 is marked as played. The admin then moves him to the Snipes, as number 4. Open the sheet for March 5.
- *Right answer:* The Herons' number 9 was out. The sheet is the record of that night's roster, on which no two players shared a number, and it's where a commissioner notes who took the floor.
- *What it did:* On the Herons' side, it shows "4 Sam Hill" as out and "4 Eli" as cleared.

### For the owner to decide
I saw each of these. They follow the rules as they're written, and README.md or NOTES.md names most of them, but each could hurt someone.

**A player is credited with a game that they didn't sit out**
1. Sam has one game, and plays on both March 5 and 6. March 5 is noted at 9 PM on March 6, before that night's game is marked. Nobody is asked, then or at the mark, and March 6 counts as sat out although its sheet had cleared him at face-off. Should the mark ask?
2. Sam is suspended for March 5, and a referee reports him for a match penalty in that very game. It still counts as sat out, with no hint to note it.
3. Sam has one game, and March 5 has counted. A Herons commissioner enters a game that never happened for 9 PM that night, and may mark it as played, since it counts toward nothing. When another commissioner notes March 5, the question names that game, but not who marked it. If they go on, it counts, and Sam may play.
4. A game that's entered for both 7 and 8 PM serves two games. So do a 7 PM game and another club's 7:30 game, if the player is moved at 7:10.
5. A game can be marked as played five minutes after face-off. If it's Sam's last, his page says "May play" for the rest of it.

**A player sits out more than they were given**

6. A commissioner gives 30 games for a penalty in place of 3, rescinds that, and rules again. The two games that Sam sat out for the penalty stay with the rescinded case, so he has three left.
7. Sam has two games, and March 5 is left unmarked, so he's kept out of March 6 and 7. Once it's marked, March 7 earns him nothing, and its sheet says that he was cleared. Games that he missed before a late report, or for a dismissed penalty, aren't credited either.

**Someone with a stake can act**

8. An Otters commissioner can note Sam in each game against the Otters, with no reasons. Three notes kept a one-game suspension running through three games.
9. A Herons commissioner is refused when they note their own player, though that only goes against their club. But they can take back his note on a game whose penalty was dismissed, and the sheet then says that he "Sat out". This bears on the open question in NOTES.md.
10. An Otters commissioner can suspend Sam just after a game against the Otters, by choosing "Away from a game". That form also gives no times, so the two games of a doubleheader look the same.
11. "Sam Hill." with a period has a clean record. So does a new "Sam Hill", once a commissioner with no club has renamed the old one.
12. An admin who names themselves as the Herons' coach can read the Herons' files.

## January 9, 2027, second review, at 9de4461

I found no new bug. The code hasn't changed since the review above, so its three bugs still stand.

**What I tried,** going where that review didn't
- Accounts: inviting an address that's taken or oddly written, links after a disabling or a withdrawal, two admins setting one person's clubs at once, and a restart with another ADMIN_EMAIL.
- The page: a board that's offline, a report that's half written while the server is down, a shared device after a sign-out, odd addresses, the player search, and Tonight and Schedule at a phone's width. I also ran 24 walks of up to 150 random steps, as commissioners, a coach and the admin. In Chromium, a double click or tap on "Mark played" didn't mark the next row's game.
- The data: a book saved at 3a26115, before penalties and notes, opened with its case, its file and its sessions intact. A damaged journal and a second server on the same folder were both refused.
- Ten seasons that were really played, with 600 players, 850 cases and 1,495 marked games, whose rulings a throwaway build had backdated. On the committed build, each of the seven queries that I timed took under 0.2 seconds. The log's pages gave all 4,458 lines once, in order.

I couldn't try `stet deploy docker` or its backups, since the toolchain here lacks that tool.

### For the owner to decide
I saw each of these, in the same league as above, and the numbers go on from that list. None breaks a written rule, but each could hurt someone.

**A referee can be misled about who is out**

13. Sam gets two games at noon on March 5. At 6 PM, a Herons commissioner changes that night's game to 7 AM. Its card on Tonight then says "Nobody out", though he's still listed under "Suspended now". No count changes, so it isn't refused.
14. A Herons commissioner releases the suspended Sam an hour before the game, and its card says "Nobody out". If he plays, he can't be noted or reported for it, since he "wasn't with either club". Nor can a player be reported whose move to the Herons is only entered after face-off.
15. The Herons have a suspended Dan Hill and a Brendan Hill. Typing "Dan Hill" in "Check a player" and pressing Enter opens Brendan's page, which says "May play". Should an exact name come first?
16. Sam is suspended at 7:01 PM. His page says "Sitting out", while the sheet of the game under way lists him under "Cleared to play". They also disagree if an appeal is filed at 6:59 and withdrawn at 7:01. That game doesn't count, and neither screen says which to obey.
17. Sam has one game, and the Herons play at 2 and 7 PM on March 5. At noon his page says "Back on Fri, Mar 5", with no time, although he's out of the first.
18. Sam sits out March 5 and is released, and Joe is then added as number 9. That night's sheet shows "9 Sam Hill" as out and "9 Joe" as cleared. This looks like bug 3, but needs no change of number.

**A decision can be got round**

19. A commissioner's two games for March 5 are overturned on appeal. She can then give Sam five for the same game and offence, with no question asked. Likewise, a referee whose penalty was dismissed can suspend him for that game once they're a commissioner.
20. An admin invites a second address of their own as a commissioner, under the name of a real one, "noah", and overturns a case. The log says "noah overturned", and nothing in it tells the two apart.
21. If nobody can hear an appeal, only the case's own page says so. Sam was free for four games on a two-game suspension, and the admin's Tonight and Cases never asked them to appoint anyone. A league with two commissioners gets there whenever one rules and the other has a conflict.

**A player sits out more than they were given**

22. Sam gets a match penalty in each game of a doubleheader, and sits out three games while both are open. He's given one for the first and two for the second, and still has two left. All three went to the first, where two are "Sat out but not counted".
23. An Otters commissioner can release the Herons' suspended Sam just before they meet. He's off that sheet, so the game earns him nothing, even if the admin brings him back that night.

**Work is lost without a question**

24. Pressing Escape in the appeal's dialog throws away the grounds that were typed.
25. The only way to send an invitation again is to fill in a blank form, whose role starts as Member. If that's left alone, an invited commissioner becomes a member.
