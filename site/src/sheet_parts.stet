// Who stands out on one club's side of a game.
import icons { Icon }
import ../../src/games { ShownGame }
import ../../src/record { Flag }
import ../../src/sheets { Side }
import ./parts { Crest, Jersey }

pub view SideSummary(side: Side, game: ShownGame) {
  live out_count = side.flagged.count(it => it.flag.clearance is not :plays_on_appeal)

  <div class="side-heading">
    <Crest club={side.club}/>
    <div class="two-lines">
      <h3><a href="/clubs/{side.club.id}">{side.club.name}</a></h3>
      if @out_count == 0 {
        <span class="tally success"><Icon name={icons.check}/>"Nobody out"</span>
      } else {
        <span class="tally danger"><Icon name={icons.ban}/>"{@out_count} out"</span>
      }
    </div>
  </div>
  <ul class="flags">
    for flagged in side.flagged key flagged.player.id {
      <li class.may-play={flagged.flag.clearance is :plays_on_appeal}>
        <a href="/{section_for(flagged.flag)}/{flagged.flag.number}">
          <Jersey player={flagged.player}/>
          <div class="two-lines">
            <strong>{flagged.player.name}</strong>
            <span class="reason">{reason(flagged.flag, is_played: game.status is :played)}</span>
            <small>{flagged.offence}</small>
          </div>
        </a>
      </li>
    }
  </ul>
}

fn section_for(flag: Flag) -> Literal {
  if flag.clearance is :awaits_ruling | :awaited_ruling { "penalties" } else { "cases" }
}

fn reason(flag: Flag, is_played: Bool) -> Text {
  match flag.clearance {
    :sits_out if is_played => "Sat out: game {flag.place} of {flag.length}"
    :sits_out if flag.is_forecast => "Sits out: likely game {flag.place} of {flag.length}"
    :sits_out => "Sits out: game {flag.place} of {flag.length}"
    :played_anyway => "Out: would have been game {flag.place} of {flag.length}"
    :awaits_marks => "Out until earlier games are marked as played"
    :plays_on_appeal if is_played => "Was free to play: under appeal"
    :plays_on_appeal => "May play: under appeal"
    :awaits_ruling => "Out until a ruling"
    :awaited_ruling if is_played => "Sat out: a match penalty was open"
    :awaited_ruling => "Out: a match penalty was open at face-off"
  }
}

pub view PostponedNotice(game: ShownGame) {
  <p class="muted">
    "This game was postponed, so it counts toward no suspension. "
    if game.make_up_id is some(id) { <a href="/games/{id}">"See its make-up"</a> }
  </p>
}
