// Who stands out on one club's side of a game.
import calls
import icons { Icon }
import widgets/dialog
import ../../src/games { ShownGame }
import ../../src/notes
import ../../src/players { ShownPlayer }
import ../../src/record { Flag }
import ../../src/sheets { Sheet, Side }
import ./game_parts { game_name }
import ./parts { Crest, Jersey }
import ./used_up_warnings { note_warning }

pub view SideSummary(side: Side, sheet: Sheet, may_mark: Bool) {
  live is_played = sheet.game.status is :played
  live out_count = side.flagged.count(it => it.flag.clearance.keeps_out)

  <div class="side-heading">
    <Crest club={side.club}/>
    <div class="two-lines">
      <h3><a href="/clubs/{side.club.id}">{side.club.name}</a></h3>
      if @out_count == 0 {
        <span class="tally success"><Icon name={icons.check}/>"Nobody out"</span>
      } else {
        <span class="tally danger"><Icon name={icons.ban}/>"{@out_count} out"</span>
      }
    </div>
  </div>
  <ul class="flags">
    for flagged in side.flagged key flagged.player.id {
      (player, flag) = (flagged.player, flagged.flag)
      is_noted = sheet.noted.has(player.id)
      may_note = may_mark and @is_played and flag.clearance.keeps_out
      <li class.may-play={not flag.clearance.keeps_out}>
        <a href="/{section_for(flag)}/{flag.number}">
          <Jersey player={player}/>
          <div class="two-lines">
            <strong>{player.name}</strong>
            <span class="reason">{reason(flag, is_played: @is_played, is_noted: is_noted)}</span>
            <small>{flagged.offence}</small>
          </div>
        </a>
        if is_noted or may_note {
          <Note game={sheet.game} player={player} is_noted={is_noted} may_mark={may_mark}/>
        }
      </li>
    }
    for player in side.cleared if sheet.noted.has(player.id) {
      <li class="may-play">
        <a href="/players/{player.id}">
          <Jersey player={player}/>
          <div class="two-lines">
            <strong>{player.name}</strong>
            <span class="reason">"Was free to play"</span>
          </div>
        </a>
        <Note game={sheet.game} player={player} is_noted={true} may_mark={may_mark}/>
      </li>
    }
  </ul>
}

// A player's note, and a commissioner's button for making it or taking it back.
view Note(game: ShownGame, player: ShownPlayer, is_noted: Bool, may_mark: Bool) {
  live decision = calls.deciding_on(game.version)

  fn add() {
    used_up = await Server.notes.would_use_up(game.id, player.id)
    if used_up.is_empty()
        or await dialog.confirm(
          "Note that {player.name} took the floor in {game_name(game)}?",
          detail: note_warning(used_up),
          accept: "Note it",
        ) {
      await Server.notes.add(@decision.seen, player.id, used_up.map(it => copy it.id))
    }
  }

  <div class="row note">
    if is_noted { <span class="badge">"Took the floor"</span> }
    if is_noted and may_mark {
      <button
        class="small not-on-paper"
        aria-label="Take back the note: {player.name}"
        on.click={await Server.notes.take_back(@decision.seen, player.id)}
      >
        "Take back the note"
      </button>
    } else if may_mark {
      <button
        class="small not-on-paper"
        aria-label="Note “Took the floor”: {player.name}"
        on.click={await add()}
      >
        "Note “Took the floor”"
      </button>
    }
  </div>
}

fn section_for(flag: Flag) -> Literal {
  if flag.clearance is :awaits_ruling | :awaited_ruling { "penalties" } else { "cases" }
}

fn reason(flag: Flag, is_played: Bool, is_noted: Bool) -> Text {
  match flag.clearance {
    :sits_out if is_played => "Sat out: game {flag.place} of {flag.length}"
    :sits_out if flag.is_forecast => "Sits out: likely game {flag.place} of {flag.length}"
    :sits_out => "Sits out: game {flag.place} of {flag.length}"
    :played_anyway => "Out: would have been game {flag.place} of {flag.length}"
    :awaits_marks => "Out until earlier games are marked as played"
    :plays_on_appeal if is_played => "Was free to play: under appeal"
    :plays_on_appeal => "May play: under appeal"
    :awaits_ruling => "Out until a ruling"
    :awaited_ruling if is_played and not is_noted => "Sat out: a match penalty was open"
    :awaited_ruling => "Out: a match penalty was open at face-off"
  }
}

pub view PostponedNotice(game: ShownGame) {
  <p class="muted">
    "This game was postponed, so it counts toward no suspension. "
    if game.make_up_id is some(id) { <a href="/games/{id}">"See its make-up"</a> }
  </p>
}
