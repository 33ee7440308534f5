// Every case in the book.
import locale
import router
import extra/data_table
import widgets/tabs
import ../../src/account
import ../../src/cases { CaseSummary }
import ../../src/penalties { PenaltySummary }
import ./case_parts { Beads, StatusBadge, count_text }
import ./layout { Shell }
import ./parts { FormDialog, PlayerLabel }
import ./penalty_parts { PenaltyBadge, PenaltyLink, sat_out_text }
import ./player_search { PlayerSearch }

table Listing | title: Str {
  suspensions | "Suspensions"
  penalties   | "Match penalties"
}

view CasesScreen(edit show: Listing = :suspensions) at "/cases" in Shell {
  live me = await Server.account.me()
  live all_cases = await Server.cases.list()
  live all_penalties = await Server.penalties.list()
  live is_referee = @me.duties.has(:report_penalties)
  var is_choosing = false

  <title>"Cases"</title>
  <header>
    <hgroup>
      <h1>"Cases"</h1><p>"Every suspension and match penalty, and the games sat out for it."</p>
    </hgroup>
    if @me.duties.has(:decide_cases) {
      <button class="primary" on.click={@is_choosing = true}>"Suspend a player"</button>
    }
    if @is_referee {
      <button class="primary" on.click={@is_choosing = true}>"Report a match penalty"</button>
    }
  </header>
  <tabs.Tabs
    id="listing"
    aria-label="What to list"
    items={Listing.all}
    selected={@show}
    on.select={@show = value}
  >
    view label(tab) { {tab.title} }
  </tabs.Tabs>
  <tabs.Panel id="listing">
    match @show {
      :suspensions => <CaseTable listed={@all_cases}/>
      :penalties => <PenaltyTable listed={@all_penalties}/>
    }
  </tabs.Panel>
  if @is_choosing {
    (title, screen): (Str, Literal) = if @is_referee {
      ("Who got the match penalty?", "report")
    } else {
      ("Who is being suspended?", "suspend")
    }
    <FormDialog title={title} on.close={@is_choosing = false}>
      <div class="stack">
        <PlayerSearch
          label="Name, number or club"
          on.pick={router.push("/players/{value.id}/{screen}")}
        />
        <button class="end" on.click={@is_choosing = false}>"Cancel"</button>
      </div>
    </FormDialog>
  }
}

view CaseTable(listed: List<CaseSummary>) {
  live columns = [
    data_table.column("player.name", "Player", also_shows: ["player.club.name"]),
    data_table.column("offence", "Case", also_shows: ["number"]),
    data_table.column("progress.status", "Status", filter: true),
    data_table.column("games", "Games", has_data: false),
  ]
  live table = data_table.table(listed, case => "{case.number}", @columns)

  <data_table.DataTable table={@table} label="Cases" empty="Nobody has been suspended.">
    view cell(case, field) {
      match field {
        "player.name" => <PlayerLabel player={case.player}/>
        "offence" => <div class="two-lines">
          <a href="/cases/{case.number}">{case.offence}</a>
          <small class="muted">"Case {case.number} · {locale.date(case.ruled_on)}"</small>
        </div>
        "progress.status" => <StatusBadge status={case.progress.status}/>
        else => <div class="two-lines">
          <Beads progress={case.progress}/>
          <small class="muted">{count_text(case.progress)}</small>
        </div>
      }
    }
  </data_table.DataTable>
}

view PenaltyTable(listed: List<PenaltySummary>) {
  live columns = [
    data_table.column("player.name", "Player", also_shows: ["player.club.name"]),
    data_table.column("offence", "Penalty", also_shows: ["number"]),
    data_table.column("status", "Outcome", filter: true),
    data_table.column("games_sat_out", "Games"),
  ]
  live table = data_table.table(listed, penalty => "{penalty.number}", @columns)

  <data_table.DataTable table={@table} label="Match penalties" empty="Nobody has been reported.">
    view cell(penalty, field) {
      match field {
        "player.name" => <PlayerLabel player={penalty.player}/>
        "offence" => <PenaltyLink penalty={penalty}/>
        "status" => <PenaltyBadge status={penalty.status}/>
        else => "{sat_out_text(penalty)}"
      }
    }
  </data_table.DataTable>
}
