# Notes

## Open questions about the spec
None.

## Rules that must always hold

### Who may see and do what
| Person | May |
|-|-|
| A stranger | See nothing. People join by the admin's invitation |
| A member, such as a player or a timekeeper | See the schedule, the rosters, each suspension with its offence and its count, each match penalty with its offence, its outcome and its games, and the log |
| A referee | Also report a match penalty, withdraw their own, and read their own account of it |
| A coach | Also appeal for a player who is now with the club that they coach, withdraw that appeal, and read the file on that player's cases and penalties |
| A commissioner | Also keep the clubs, the rosters and the schedule, note who took the floor, suspend players, rescind suspensions, dismiss penalties and hear appeals, and read the file on any case or penalty that doesn't involve their own club |
| An admin | Invite people, give roles, say who belongs to or coaches which club, and keep the clubs and the rosters. An admin decides no cases, since they say who has a conflict |

- Nobody may do more than the table gives them, and each acts in their own name.
- A case's *file* is what people wrote: the commissioner's report, the grounds of appeal and the reasons for a decision. A penalty's is the referee's account, and the reasons for dismissing it. If it becomes a case, the account joins that case's file. A referee who takes another role can still read their own account, and reads files as that role allows.
- Every change to a case, a penalty, a game, a note, a player or someone's clubs is logged, without anything from a file.
- No step of a case or a penalty is erased, reworded or backdated. Nor is a file, or the log.

### Counting games
- A game is credited to at most one of a player's suspensions and penalties, and only if they were out for it.
- A game never counts if it was postponed, hasn't been marked as played, or has a note that the player took the floor.
- A game never counts toward a suspension that was under appeal when the game began. The brief's "their appeal" means that suspension's appeal, so the game can still count toward another.
- A game never counts toward a suspension that was handed down after the game began, unless it went to the penalty that the suspension is for.
- Any other played game counts toward the oldest suspension that was in force for it, and no more games count than were given. If none was in force, it goes to the oldest penalty that was open at its face-off.
- When a penalty becomes a suspension, its games count toward that one, earliest first, up to the length given. The rest are never credited to anything else, and nor are those of a dismissed or withdrawn penalty.

### Who may play
- A player may play just when none of their suspensions is in force, and none of their penalties is open, whichever club they're with by then. An appeal pauses a suspension until it's decided or withdrawn.
- A game is *under way* from its set time until it's marked, or for three hours at most. For all of that time Tonight shows it, and a player who was out at its face-off is shown as out, whatever is appealed or decided meanwhile.

### Cases and match penalties
- Nobody decides a case, or reports or ends a penalty, that involves their own club. Either one involves both clubs in any game that it names, and the club that the player is with now. A case also involves the player's club at the ruling, and the club whose coach appealed. One that's "Away from a game" involves no opponent.
- Nobody decides an appeal of their own ruling, or withdraws it as the player's coach. Nobody decides an appeal that they made, even once they've left the club.
- Whoever reported a penalty never rules on it, dismisses it or hears its appeal, even once they're a commissioner.
- Nobody can override those three rules. If no commissioner can hear an appeal or rule on a penalty, it stays open. Its page says so, and asks the admin to appoint someone.
- Cases are numbered in the order that they're handed down, and penalties, separately, in the order that they're reported.
- A suspension is appealed at most once, and a decision is final. An appeal never makes it longer. A penalty can't be appealed.
- Any game that a case or a penalty names is one of the player's that has begun.
- A report needs a game, an offence and an account. It's refused if the player already has a penalty or a case from that game, however that ended.
- While a penalty is open, no other ruling names the same player and game.
- A penalty ends once. A commissioner suspends the player for it or dismisses it with reasons, or its referee withdraws it while they're still a referee. Suspending makes an ordinary case, which names the penalty's game, and takes its number and its turn from the time of the ruling.

### The schedule and "Took the floor"
A note that a player took the floor is part of marking the game, so it's a change to the schedule, and needs no reasons.
- No commissioner's change to the schedule changes which games have counted for their own club's player, or gone to that player's open penalty, whichever clubs were in the game. That's anyone on its roster, or whose last club it was when they were released. Another commissioner has to do it, and if there's none, the change waits.
- Nobody makes a note or takes back a mark without being told of each game that it would *use up*, and for which player. That's a played game that counted toward nothing and would now count, or one that has begun and isn't marked yet, whose sheet lets the player play and would now keep them out. The question says which are unmarked, and they can go on or cancel. If another game would be used up by the time that they answer, nothing is saved, and they have to ask again.
- No game is marked as played before it begins.
- No change brings two of a club's games, neither one postponed, within less than an hour of each other. That goes for a new game, a make-up, a new time, and a postponement that's taken back. Exactly an hour is fine.
- While a game is marked, it keeps its time and its clubs, and isn't removed. A game that a case or a penalty arose from always does.
- Only a postponed game has a make-up, and it stays postponed while it has one, so the two can't both count. A make-up is a new game with the same clubs, and stays tied to the one that it replaces.
- A note is only made on a game that's marked as played, for a player whom its sheet shows as out, and who has no note for that game. It changes no other player's count, and adds no punishment of its own.
- A note stays on the sheet until it's taken back, even if the player turns out to have been free to play. Until then, the game stays marked as played.

### Clubs and rosters
For these rules, a player with an open penalty has games left.
- No two players on a roster share a number.
- No commissioner moves a player to or from their own club. That includes bringing back a player whom it released, but not releasing one.
- No commissioner changes the name or number of their own club's player while that player has games left.
- Nobody is added or renamed under the name of another player who has games left, even one who is under appeal or released. No club is added or renamed under the name of another. Capitals, spaces and characters that don't show make no difference to whether two names are the same.
- A move or a release ends a player's *stay* with a club, and never changes a number on an earlier sheet. A sheet gives the last number that they had in that stay, so a correction reaches back to the stay's earlier sheets.

## Other rules that a user would notice

### Games and sheets
- A game goes by the time that it was set to begin, and not by when it was marked. Whatever was reported, ruled, appealed or decided at or before that time applies to it.
- A player stays out until the games that they sat out are marked as played. The board says when that's all that holds them.
- A game from the day before that's still under way comes first on Tonight, with its date and the words "Still under way", and no board counts it among the earlier games that aren't marked yet. If today has no games, those of the next game night follow it, each with its date. The board for a chosen date has just that date's games, so meanwhile today's is headed "Game night", and "Now" leads to Tonight.
- While a penalty is open, its games' sheets say "Out until a ruling", even for a game that counts toward a suspension.
- A noted game's sheet still shows the player as out, and adds "Took the floor". The case or the penalty that the game would have gone to lists it with those words, and so does the case that the penalty becomes. A case that was waiting its turn says which case the game would have served.
- Taking back a mark is always confirmed, while a note that uses up no game is made at once.
- Two of a club's games that an older book has less than an hour apart can be marked, removed or given another arena.

### Suspensions and penalties
- A suspension is for 1 to 99 games.
- Games that were served before a suspension was reduced, overturned or rescinded stay with it, and aren't credited to another.
- An appeal has no deadline. A suspension can be appealed for as long as it has games left, so one that a penalty's games serve at once can't be.
- A coach may withdraw an appeal at any time before it's decided. That uses up the suspension's one appeal.
- Only the commissioner who made a ruling can rescind it, as for a mistake, and not once it has been appealed.
- A ruling or a report can name a game that was postponed, once its set time has passed. It may have been abandoned part way.
- The commissioner who rules on a penalty may name the offence differently in its case.
- Referees find "Report a match penalty" on Tonight, on Cases and on a player's page.

### Players and people
- A new club's games count for a player from the moment of the move. No games count while they're released, and their last club still handles their cases.
- A player who is added counts as having been with that club all along, so they're on its earlier sheets, and a ruling can name one of those games.
- Retyping a player's name with other capitals, spaces or invisible characters is a renaming, so it waits until any namesake has no games left. Changing their number doesn't.
- Of two clubs that an older book has under the same name, either can change its capitals, its arena or its color. Any other new name has to be its own.
- A player search first offers anyone whose whole name is the same as what was typed, even if they're released. Next come those for whom each typed word is their number, or begins a word of their name or club, and then the other matches. Only a space begins a new word. Each group goes by name, with released players last.
- An admin may name themselves as a club's coach, and can then appeal and read files as any coach can.
- Inviting someone again sends a new link. It's refused if it leaves out a club that's already theirs.
