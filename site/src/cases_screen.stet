// Every case in the book.
import locale
import extra/data_table
import widgets/tabs
import ../../src/account
import ../../src/cases { CaseSummary }
import ../../src/penalties { PenaltySummary }
import ./case_parts { Beads, StatusBadge, count_text }
import ./layout { Shell }
import ./parts { PlayerLabel }
import ./penalty_parts { PenaltyBadge, PenaltyLink, sat_out_text }
import ./player_search { ChoosePlayerButton, ReportButton }

table Listing | title: Str {
  suspensions | "Suspensions"
  penalties   | "Match penalties"
}

view CasesScreen(edit show: Listing = :suspensions) at "/cases" in Shell {
  live me = await Server.account.me()
  live all_cases = await Server.cases.list()
  live all_penalties = await Server.penalties.list()

  <title>"Cases"</title>
  <header>
    <hgroup>
      <h1>"Cases"</h1><p>"Every suspension and match penalty, and the games sat out for it."</p>
    </hgroup>
    if @me.duties.has(:decide_cases) {
      <ChoosePlayerButton
        label="Suspend a player"
        question="Who is being suspended?"
        screen="suspend"
      />
    }
    if @me.duties.has(:report_penalties) { <ReportButton/> }
  </header>
  <tabs.Tabs
    id="listing"
    aria-label="What to list"
    items={Listing.all}
    selected={@show}
    on.select={@show = value}
  >
    view label(tab) { {tab.title} }
  </tabs.Tabs>
  <tabs.Panel id="listing">
    match @show {
      :suspensions => <CaseTable listed={@all_cases}/>
      :penalties => <PenaltyTable listed={@all_penalties}/>
    }
  </tabs.Panel>
}

view CaseTable(listed: List<CaseSummary>) {
  live columns = [
    data_table.column("player.name", "Player", also_shows: ["player.club.name"]),
    data_table.column("offence", "Case", also_shows: ["number"]),
    data_table.column("progress.status", "Status", filter: true),
    data_table.column("games", "Games", has_data: false),
  ]
  live table = data_table.table(listed, case => "{case.number}", @columns)

  <data_table.DataTable table={@table} label="Cases" empty="Nobody has been suspended.">
    view cell(case, field) {
      match field {
        "player.name" => <PlayerLabel player={case.player}/>
        "offence" => <div class="two-lines">
          <a href="/cases/{case.number}">{case.offence}</a>
          <small class="muted">"Case {case.number} · {locale.date(case.ruled_on)}"</small>
        </div>
        "progress.status" => <StatusBadge status={case.progress.status}/>
        else => <div class="two-lines">
          <Beads progress={case.progress}/>
          <small class="muted">{count_text(case.progress)}</small>
        </div>
      }
    }
  </data_table.DataTable>
}

view PenaltyTable(listed: List<PenaltySummary>) {
  live columns = [
    data_table.column("player.name", "Player", also_shows: ["player.club.name"]),
    data_table.column("offence", "Penalty", also_shows: ["number"]),
    data_table.column("status", "Outcome", filter: true),
    data_table.column("games_sat_out", "Games"),
  ]
  live table = data_table.table(listed, penalty => "{penalty.number}", @columns)

  <data_table.DataTable table={@table} label="Match penalties" empty="Nobody has been reported.">
    view cell(penalty, field) {
      match field {
        "player.name" => <PlayerLabel player={penalty.player}/>
        "offence" => <PenaltyLink penalty={penalty}/>
        "status" => <PenaltyBadge status={penalty.status}/>
        else => "{sat_out_text(penalty)}"
      }
    }
  </data_table.DataTable>
}
