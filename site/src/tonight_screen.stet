// The first screen: tonight's games, and who is out of each.
import icons { Icon }
import locale
import router
import time
import ../../src/account
import ../../src/appeals
import ../../src/cases { CaseSummary }
import ../../src/penalties { PenaltySummary }
import ../../src/players { ShownPlayer }
import ../../src/sheets { Night, Sheet }
import ./case_parts { Beads }
import ./dates
import ./discipline_parts { games_text }
import ./game_parts { GameBadge, GameButtons, matchup }
import ./layout { Shell }
import ./parts { Jersey, club_text }
import ./penalty_parts { sat_out_text }
import ./player_search { PlayerSearch, ReportButton }
import ./sheet_parts { PostponedNotice, SideSummary }

view TonightScreen(date: time.Date? = none) at "/" in Shell {
  live me = await Server.account.me()
  live night = await Server.sheets.night(date)
  live open_cases = await Server.cases.open()
  live to_hear = await Server.appeals.mine_to_hear()
  live open_penalties = await Server.penalties.open()
  live to_decide = await Server.penalties.mine_to_decide()
  live heading = heading_of(@night)

  <title>{@heading.title}</title>
  <header>
    <hgroup><h1>{@heading.title}</h1><p>{locale.date(@heading.day, :full)}</p></hgroup>
    <div class="row">
      if @me.duties.has(:report_penalties) { <ReportButton/> }
      <NightLinks night={@night}/>
    </div>
  </header>
  <div class="board">
    <div class="stack">
      <Reminders overdue={@night.overdue} to_hear={@to_hear} to_decide={@to_decide}/>
      if @night.sheets.is_empty() {
        <p class="empty">
          <span>"No games are scheduled. " <FirstStep me={@me}/></span>
        </p>
      }
      for sheet in @night.sheets key sheet.game.id {
        <GameCard
          sheet={sheet}
          day={@heading.day}
          is_carried_over={@night.carried_over.has(sheet.game.id)}
          may_mark={@me.duties.has(:keep_schedule)}
        />
      }
    </div>
    <aside class="stack">
      <div><PlayerSearch label="Check a player" on.pick={router.push("/players/{value.id}")}/></div>
      if not @open_penalties.is_empty() { <OpenPenalties listed={@open_penalties}/> }
      <OpenCases
        title="Suspended now"
        listed={@open_cases.filter(it => it.progress.status is not :under_appeal)}
      />
      <OpenCases
        title="Under appeal"
        listed={@open_cases.filter(it => it.progress.status is :under_appeal)}
      />
    </aside>
  </div>
}

data Heading { title: Text, day: time.Date }

fn heading_of(night: Night) -> Heading {
  match night.kind {
    :tonight => Heading { title: "Tonight", day: night.today }
    :next_up => Heading { title: "No games tonight. Next up:", day: night.date }
    :game_night => Heading { title: "Game night", day: night.date }
  }
}

view NightLinks(night: Night) {
  <nav class="row" aria-label="Game nights">
    if night.earlier is some(day) {
      <a class="button" href="/?date={day}">
        <Icon name={icons.chevron_left}/>{dates.short_day(day)}
      </a>
    }
    if night.kind is :game_night { <a class="button" href="/">"Now"</a> }
    if night.later is some(day) {
      <a class="button" href="/?date={day}">
        {dates.short_day(day)}<Icon name={icons.chevron_right}/>
      </a>
    }
  </nav>
}

view FirstStep(me: account.Me) {
  if me.duties.has(:keep_schedule) { <a href="/schedule">"Add some to the schedule."</a> }
  if me.duties.has(:appoint) {
    "To begin, " <a href="/clubs">"add the clubs"</a> " and then "
    <a href="/people">"invite the commissioners and coaches"</a> "."
  }
}

view Reminders(overdue: Int, to_hear: List<Int>, to_decide: List<Int>) {
  if overdue > 0 {
    <p class="alert warning">
      <span>
        "{overdue.with_noun("earlier game isn't", "earlier games aren't")} marked yet, so the counts may be behind. "
        <a href="/schedule?period=unmarked">"See which"</a>
      </span>
    </p>
  }
  <Waiting
    class="to-decide"
    lead_in="You can rule on {to_decide.size.with_noun("match penalty", "match penalties")}"
    noun="penalty"
    section="penalties"
    numbers={to_decide}
  />
  <Waiting
    class="to-hear"
    lead_in="You can hear {to_hear.size.with_noun("open appeal", "open appeals")}"
    noun="case"
    section="cases"
    numbers={to_hear}
  />
}

// Links to the cases or the penalties that are waiting for this commissioner, if there are any.
view Waiting(class: Literal, lead_in: Str, noun: Str, section: Literal, numbers: List<Int>) {
  if not numbers.is_empty() {
    <p class="alert primary {class}">
      <span>
        "{lead_in}: "
        for i, number in numbers key number {
          if i > 0 { ", " }
          <a href="/{section}/{number}">"{noun} {number}"</a>
        }
      </span>
    </p>
  }
}

// `day` is the date that heads the board, and a game on any other gives its own.
view GameCard(sheet: Sheet, day: time.Date, is_carried_over: Bool, may_mark: Bool) {
  live game = sheet.game
  live starts = if @game.slot.date == day {
    locale.time(@game.slot.time)
  } else {
    dates.day_and_time(@game.slot)
  }

  <article class="card game-card">
    <header>
      <div class="two-lines">
        <h2><a href="/games/{@game.id}">{matchup(@game)}</a></h2>
        <span class="eyebrow">
          <span class="when">"{@starts} · {@game.slot.arena}"</span>
          if is_carried_over {
            <span class="badge warning">"Still under way"</span>
          } else {
            <GameBadge game={@game}/>
          }
        </span>
      </div>
      if may_mark { <GameButtons game={@game}/> }
    </header>
    if @game.status is :postponed { <PostponedNotice game={@game}/> }
    <div class="sides">
      for side in sheet.sides key side.club.id {
        <div><SideSummary side={side} sheet={sheet} may_mark={may_mark}/></div>
      }
    </div>
  </article>
}

view OpenPenalties(listed: List<PenaltySummary>) {
  <div class="open-cases">
    <h2>"Out until a ruling"</h2>
    <ul>
      for penalty in listed {
        <OpenRow player={penalty.player} href="/penalties/{penalty.number}">
          <small class="muted">{sat_out_text(penalty)}</small>
        </OpenRow>
      }
    </ul>
  </div>
}

view OpenCases(title: Str, listed: List<CaseSummary>) {
  <div class="open-cases">
    <h2>{title}</h2>
    if listed.is_empty() { <p class="muted">"Nobody."</p> }
    <ul>
      for case in listed {
        <OpenRow player={case.player} href="/cases/{case.number}">
          <Beads progress={case.progress}/>
          <small class="muted">"{games_text(case.progress.left)} left"</small>
        </OpenRow>
      }
    </ul>
  </div>
}

// A player, with a link to their case or their penalty. The children give its count of games.
view OpenRow(player: ShownPlayer, children: view(), ...a) {
  <li class="player-label">
    <Jersey player={player}/>
    <div class="two-lines">
      <a ...>{player.name}</a>
      <small class="muted">{club_text(player)}</small>
    </div>
    <div class="two-lines count">children()</div>
  </li>
}
