# Notes

## Open questions about the spec
None.

## Rules that must always hold

### Who may see and do what
| Person | May |
|-|-|
| A stranger | See nothing. People join by the admin's invitation |
| A member, such as a player or a timekeeper | See the schedule, the rosters, each suspension with its offence and its count, each match penalty with its offence, its outcome and its games, and the log |
| A referee | Also report a match penalty, withdraw their own, and read their own account of it |
| A coach | Also appeal for a player of the club that they coach, withdraw that appeal, and read the file on that player's cases and penalties |
| A commissioner | Also keep the clubs, the rosters and the schedule, note who took the floor, suspend players, dismiss penalties and hear appeals, and read the file on any case or penalty that doesn't involve their own club |
| An admin | Invite people, give roles, say who belongs to or coaches which club, and keep the clubs and the rosters. An admin decides no cases, since they say who has a conflict |

A case's *file* is what people wrote: the commissioner's report, the grounds of appeal and the reasons for a decision. A penalty's is the referee's account, and the reasons for dismissing it. If it becomes a case, the account joins that case's file. A referee who takes another role can still read their own account, and reads files as that role allows.

### Counting games
- A game is credited to at most one of a player's suspensions and penalties, and only if they were out for it.
- A game never counts if it was postponed, or hasn't been marked as played.
- A game never counts toward a suspension that was under appeal when the game began. The brief's "their appeal" means that suspension's appeal, so the game can still count toward another.
- A game never counts toward a suspension that was handed down after the game began, unless it went to the penalty that the suspension is for.
- A game that's noted for a player is credited to none of their suspensions or penalties.
- Any other played game counts whenever a suspension was in force for it, and no more games count than were given.
- If no suspension was in force for such a game, it goes to the oldest penalty that was open at its face-off.
- When a penalty becomes a suspension, its games count toward that one, earliest first, up to the length given. The rest are never credited to anything else, and nor are those of a dismissed or withdrawn penalty.
- A player is out of every game that begins while a penalty of theirs is open, whichever club they're with by then.
- A player may play just when none of their suspensions is in force, and none of their penalties is open. An appeal pauses a suspension until it's decided or withdrawn. A penalty can't be appealed.
- A player who is out at a game's face-off is shown as out for as long as that game is under way, whatever is appealed or decided meanwhile.
- Tonight shows every game that's under way.

### Deciding cases
- Only a commissioner suspends a player, rescinds a suspension or decides an appeal, and does so in their own name.
- No commissioner decides a case that involves their own club. A case involves the player's club at the ruling, both clubs in any game that it names, the club that appealed, and the club that the player is with now. One that's "Away from a game" involves no opponent.
- No commissioner hears an appeal of their own ruling, or withdraws it as the player's coach.
- Nobody decides an appeal that they made, even once they've left the club.
- Nobody can override those rules. If no commissioner can hear an appeal, it stays open and the suspension stays paused. The case says so, and asks the admin to appoint someone.
- Only a coach of the player's club can appeal, or withdraw the appeal. After a move, that's the new club's coach.
- An appeal names the club whose coach made it, and the case involves that club from then on.
- A suspension is appealed at most once, and a decision is final.
- An appeal never makes a suspension longer.
- A ruling is never erased, reworded or backdated. Nor is a case's file, or the log.
- Cases are numbered in the order that they're handed down. One that names a game names one of the player's.

### Match penalties
- Only a referee reports one, with an offence and an account, for a game of the player's that has begun.
- It's refused if the player already has a penalty or a case from that game, however that ended.
- Nobody reports or ends a penalty that involves their own club. It involves both clubs in its game, and the club that the player is with now.
- A penalty ends once. A commissioner suspends the player for it or dismisses it with reasons, or its referee withdraws it while they're still a referee.
- Suspending the player for it makes an ordinary case, which names the penalty's game, and takes its number and its turn from the time of the ruling.
- While it's open, no other ruling names the same player and game.
- Whoever reported it never rules on it, dismisses it or hears its appeal, even once they're a commissioner.
- If no commissioner can rule on it, it stays open. It says so, and asks the admin to appoint someone.
- No step of a penalty is erased, reworded or backdated, and nor is its file.

### "Took the floor"
- Only a commissioner makes a note or takes one back. It's part of marking the game, so it's a change to the schedule, and needs no reasons.
- A commissioner can't make or take back a note that changes which games have counted for their own club's player. Another commissioner has to.
- A note is only made on a game that's marked as played, for a player whom its sheet shows as out, and who has no note for that game.
- A note changes no other player's count, and adds no punishment of its own.
- Nobody makes a note without being told of each game of that player's that it would *use up*. That's a played game that counted toward nothing and would now count, or one that has begun and isn't marked yet, whose sheet lets them play and would now keep them out. The question says which are unmarked, and they can go on or cancel.
- A note stays on the sheet until it's taken back, even if the player turns out to have been free to play.
- While a game has a note, it stays marked as played.

### Keeping the league
For these rules, a player with an open penalty has games left, and its games have counted.
- Only a commissioner changes the schedule.
- No commissioner's change to the schedule changes which games have counted for their own club's player, whichever clubs were in the game. That's anyone on its roster, or whose last club it was when they were released. Another commissioner has to do it, and if there's none, the game waits. Every other change stays open to them.
- No game is marked as played before it begins.
- No change brings two of a club's games, neither one postponed, within less than an hour of each other. That goes for a new game, a make-up, a new time, and a postponement that's taken back. Exactly an hour is fine.
- Nobody takes back a mark without being told of each game that it would use up, in the same sense as a note, and of the player. They can go on or cancel.
- While a game is marked, it keeps its time and its clubs, and isn't removed. A game that a case or a penalty arose from always does.
- Only a postponed game has a make-up, and it stays postponed while it has one, so the two can't both count. A make-up has the same clubs, and stays tied to its game.
- No commissioner moves a player to or from their own club. That includes bringing back a player whom it released.
- Nobody is added or renamed under the name of another player who has games left, even one who is under appeal or released.
- No club is added or renamed under the name of another.
- Capitals, spaces and characters that don't show make no difference to whether two names are the same.
- No commissioner changes the name or number of their own club's player while that player has games left.
- A move never changes a number on an earlier sheet.
- Only an admin says who belongs to which club.
- Every change to a case, a penalty, a game, a note, a player or someone's clubs is logged, without anything from a file.

## Other rules that a user would notice
- Every date and time is Eastern Time, wherever the reader is.
- A game goes by the time that it was set to begin, and not by when it was marked. Whatever was reported, ruled, appealed or decided at or before that time applies to it.
- A game is under way from its set time until it's marked, or for three hours at most.
- A game from the day before that's still under way comes first on Tonight, with its date and the words "Still under way". Until it's over, no board counts it among the earlier games that aren't marked yet. If today has no games, those of the next game night follow it, each with its date.
- The board for a chosen date has just that date's games. While a game from the day before is under way, today's is headed "Game night", and "Now" leads to Tonight.
- A player stays out until the games that they sat out are marked as played. The board says when that's all that holds them.
- A player's suspensions are served one after another, oldest first.
- A suspension is for 1 to 99 games.
- Games that were served before a suspension was reduced, overturned or rescinded stay with it, and aren't credited to another.
- A penalty can name a game that was postponed, once its set time has passed, as a ruling can. It may have been abandoned part way.
- Penalties have numbers of their own, in the order that they're reported. The commissioner who rules on one may name the offence differently in its case.
- While a penalty is open, its games' sheets say "Out until a ruling", even for a game that counts toward a suspension.
- A noted game's sheet still shows the player as out, and adds "Took the floor". The case or the penalty that the game would have gone to lists it with those words, and so does the case that the penalty becomes. A case that was waiting its turn says which case the game would have served.
- Referees find "Report a match penalty" on Tonight, on Cases and on a player's page.
- A player search first offers anyone whose whole name is the same as what was typed, even if they're released. Next come those for whom each typed word is their number, or begins a word of their name or club, and then the other matches. Only a space begins a new word. Each group goes by name, with released players last.
- An appeal has no deadline. A suspension can be appealed for as long as it has games left, so one that a penalty's games serve at once can't be.
- A coach may withdraw an appeal at any time before it's decided. That uses up the suspension's one appeal.
- The commissioner who made a ruling can rescind it, as for a mistake, unless it has been appealed.
- A suspension follows a player to a new club, whose games count from the moment of the move. No games count while a player is released, and their last club still handles their cases.
- A sheet gives the last number that the player had in that stay with the club, so a correction reaches back to the stay's earlier sheets. A move or a release ends a stay.
- A commissioner may release their own club's player, which isn't a move. Someone else has to bring the player back, or move them on.
- A player who is added counts as having been with that club all along, so they're on its earlier sheets, and a ruling can name one of those games.
- A postponed game stays in the schedule as postponed. Its make-up is a new game, which counts when it's played.
- Games that were saved less than an hour apart stay, and can be marked, removed or given another arena. A new time for one has to leave the full hour.
- A mark can be taken back unless the game has a note, and the counts follow, even if that counts a game that the player was cleared for. A postponement can't be taken back once its make-up is scheduled.
- Taking back a mark is always confirmed, even if it uses up no game. A note that uses up none is made at once.
- If the book changes or a game begins before a note is made or a mark is taken back, so that it would use up a game that the commissioner wasn't told of, nothing is saved, and they have to ask again.
- An admin may name themselves as a club's coach, and can then appeal and read files as any coach can. It's logged.
- Inviting someone again sends a new link. It's refused if it leaves out a club that's already theirs.
- Namesakes who are already in the book stay, and their numbers can be changed. Retyping a name with other capitals, spaces or invisible characters is a renaming, so it waits until the namesake has no games left.
- Two clubs that are already in the book under the same name stay, and can be edited. Either can change its capitals, but any other new name has to be its own.
- No two players on a roster share a number.
