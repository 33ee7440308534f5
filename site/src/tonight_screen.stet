// The first screen: tonight's games, and who is out of each.
import icons { Icon }
import locale
import router
import time
import ../../src/account
import ../../src/appeals
import ../../src/cases { CaseSummary }
import ../../src/games
import ../../src/penalties { PenaltySummary }
import ../../src/sheets { Night, Sheet }
import ./case_parts { Beads, games_text }
import ./dates
import ./game_parts { GameBadge, GameButtons, matchup }
import ./layout { Shell }
import ./parts { Jersey, club_text }
import ./penalty_parts { sat_out_text }
import ./player_search { PlayerSearch, ReportButton }
import ./sheet_parts { PostponedNotice, SideSummary }

view TonightScreen(date: time.Date? = none) at "/" in Shell {
  live me = await Server.account.me()
  live night = await Server.sheets.night(date)
  live open_cases = await Server.cases.open()
  live to_hear = await Server.appeals.mine_to_hear()
  live open_penalties = await Server.penalties.open()
  live to_decide = await Server.penalties.mine_to_decide()
  live unmarked = await Server.games.list(:unmarked)
  live earlier = @unmarked.filter(game => game.slot.date < @night.today)

  // While one of yesterday's games is under way, only the board that shows it is Tonight.
  live is_tonight = if @earlier.any(game => game.is_under_way) {
    date is none
  } else {
    @night.date == @night.today
  }

  live day = if @is_tonight { @night.today } else { @night.date }
  live heading = title_of(@is_tonight, is_chosen: date is not none)

  <title>{@heading}</title>
  <header>
    <hgroup><h1>{@heading}</h1><p>{locale.date(@day, :full)}</p></hgroup>
    <div class="row">
      if @me.duties.has(:report_penalties) { <ReportButton/> }
      <NightLinks night={@night} offers_now={date is not none and not @is_tonight}/>
    </div>
  </header>
  <div class="board">
    <div class="stack">
      <Reminders
        overdue={@earlier.count(game => not game.is_under_way)}
        to_hear={@to_hear}
        to_decide={@to_decide}
      />
      if @night.sheets.is_empty() {
        <p class="empty">
          <span>"No games are scheduled. " <FirstStep me={@me}/></span>
        </p>
      }
      for sheet in @night.sheets key sheet.game.id {
        <GameCard sheet={sheet} day={@day} may_mark={@me.duties.has(:keep_schedule)}/>
      }
    </div>
    <aside class="stack">
      <div><PlayerSearch label="Check a player" on.pick={router.push("/players/{value.id}")}/></div>
      if not @open_penalties.is_empty() { <OpenPenalties listed={@open_penalties}/> }
      <OpenCases
        title="Suspended now"
        listed={@open_cases.filter(it => it.progress.status is not :under_appeal)}
      />
      <OpenCases
        title="Under appeal"
        listed={@open_cases.filter(it => it.progress.status is :under_appeal)}
      />
    </aside>
  </div>
}

fn title_of(is_tonight: Bool, is_chosen: Bool) -> Str {
  if is_tonight { return "Tonight" }
  if is_chosen { "Game night" } else { "No games tonight. Next up:" }
}

view NightLinks(night: Night, offers_now: Bool) {
  <nav class="row" aria-label="Game nights">
    if night.earlier is some(day) {
      <a class="button" href="/?date={day}">
        <Icon name={icons.chevron_left}/>{dates.short_day(day)}
      </a>
    }
    if offers_now { <a class="button" href="/">"Now"</a> }
    if night.later is some(day) {
      <a class="button" href="/?date={day}">
        {dates.short_day(day)}<Icon name={icons.chevron_right}/>
      </a>
    }
  </nav>
}

view FirstStep(me: account.Me) {
  if me.duties.has(:keep_schedule) { <a href="/schedule">"Add some to the schedule."</a> }
  if me.duties.has(:appoint) {
    "To begin, " <a href="/clubs">"add the clubs"</a> " and then "
    <a href="/people">"invite the commissioners and coaches"</a> "."
  }
}

view Reminders(overdue: Int, to_hear: List<Int>, to_decide: List<Int>) {
  if overdue > 0 {
    <p class="alert warning">
      <span>
        "{overdue.with_noun("earlier game isn't", "earlier games aren't")} marked yet, so the counts may be behind. "
        <a href="/schedule?period=unmarked">"See which"</a>
      </span>
    </p>
  }
  if not to_decide.is_empty() {
    <p class="alert primary to-decide">
      <span>
        "You can rule on {to_decide.size.with_noun("match penalty", "match penalties")}: "
        for i, number in to_decide key number {
          if i > 0 { ", " }
          <a href="/penalties/{number}">"penalty {number}"</a>
        }
      </span>
    </p>
  }
  if not to_hear.is_empty() {
    <p class="alert primary to-hear">
      <span>
        "You can hear {to_hear.size.with_noun("open appeal", "open appeals")}: "
        for i, number in to_hear key number {
          if i > 0 { ", " }
          <a href="/cases/{number}">"case {number}"</a>
        }
      </span>
    </p>
  }
}

// `day` is the date that heads the board.
view GameCard(sheet: Sheet, day: time.Date, may_mark: Bool) {
  live game = sheet.game
  live starts = if @game.slot.date == day {
    locale.time(@game.slot.time)
  } else {
    dates.day_and_time(@game.slot)
  }

  <article class="card game-card">
    <header>
      <div class="two-lines">
        <h2><a href="/games/{@game.id}">{matchup(@game)}</a></h2>
        <span class="eyebrow">
          <span class="when">"{@starts} · {@game.slot.arena}"</span>
          if @game.slot.date < day {
            <span class="badge warning">"Still under way"</span>
          } else {
            <GameBadge game={@game}/>
          }
        </span>
      </div>
      if may_mark { <GameButtons game={@game}/> }
    </header>
    if @game.status is :postponed { <PostponedNotice game={@game}/> }
    <div class="sides">
      for side in sheet.sides key side.club.id {
        <div><SideSummary side={side} sheet={sheet} may_mark={may_mark}/></div>
      }
    </div>
  </article>
}

view OpenPenalties(listed: List<PenaltySummary>) {
  <div class="open-cases">
    <h2>"Out until a ruling"</h2>
    <ul>
      for penalty in listed {
        <li class="player-label">
          <Jersey player={penalty.player}/>
          <div class="two-lines">
            <a href="/penalties/{penalty.number}">{penalty.player.name}</a>
            <small class="muted">{club_text(penalty.player)}</small>
          </div>
          <div class="two-lines count"><small class="muted">{sat_out_text(penalty)}</small></div>
        </li>
      }
    </ul>
  </div>
}

view OpenCases(title: Str, listed: List<CaseSummary>) {
  <div class="open-cases">
    <h2>{title}</h2>
    if listed.is_empty() { <p class="muted">"Nobody."</p> }
    <ul>
      for case in listed {
        <li class="player-label">
          <Jersey player={case.player}/>
          <div class="two-lines">
            <a href="/cases/{case.number}">{case.player.name}</a>
            <small class="muted">{club_text(case.player)}</small>
          </div>
          <div class="two-lines count">
            <Beads progress={case.progress}/>
            <small class="muted">"{games_text(case.progress.left)} left"</small>
          </div>
        </li>
      }
    </ul>
  </div>
}
