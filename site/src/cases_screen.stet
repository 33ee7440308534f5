// Every case in the book.
import locale
import router
import extra/data_table
import ../../src/account
import ../../src/cases { CaseSummary }
import ./case_parts { Beads, StatusBadge, count_text }
import ./layout { Shell }
import ./parts { FormDialog, PlayerLabel }
import ./player_search { PlayerSearch }

view CasesScreen() at "/cases" in Shell {
  live me = await Server.account.me()
  live all_cases = await Server.cases.list()
  live is_referee = @me.duties.has(:report_penalties)
  var is_choosing = false

  <title>"Cases"</title>
  <header>
    <hgroup><h1>"Cases"</h1><p>"Every suspension, and how much of it has been served."</p></hgroup>
    if @me.duties.has(:decide_cases) {
      <button class="primary" on.click={@is_choosing = true}>"Suspend a player"</button>
    }
    if @is_referee {
      <button class="primary" on.click={@is_choosing = true}>"Report a match penalty"</button>
    }
  </header>
  <CaseTable listed={@all_cases}/>
  if @is_choosing {
    (title, screen): (Str, Literal) = if @is_referee {
      ("Who got the match penalty?", "report")
    } else {
      ("Who is being suspended?", "suspend")
    }
    <FormDialog title={title} on.close={@is_choosing = false}>
      <div class="stack">
        <PlayerSearch
          label="Name, number or club"
          on.pick={router.push("/players/{value.id}/{screen}")}
        />
        <button class="end" on.click={@is_choosing = false}>"Cancel"</button>
      </div>
    </FormDialog>
  }
}

view CaseTable(listed: List<CaseSummary>) {
  live columns = [
    data_table.column("player.name", "Player", also_shows: ["player.club.name"]),
    data_table.column("offence", "Case", also_shows: ["number"]),
    data_table.column("progress.status", "Status", filter: true),
    data_table.column("games", "Games", has_data: false),
  ]
  live table = data_table.table(listed, case => "{case.number}", @columns)

  <data_table.DataTable table={@table} label="Cases" empty="Nobody has been suspended.">
    view cell(case, field) {
      match field {
        "player.name" => <PlayerLabel player={case.player}/>
        "offence" => <div class="two-lines">
          <a href="/cases/{case.number}">{case.offence}</a>
          <small class="muted">"Case {case.number} · {locale.date(case.ruled_on)}"</small>
        </div>
        "progress.status" => <StatusBadge status={case.progress.status}/>
        else => <div class="two-lines">
          <Beads progress={case.progress}/>
          <small class="muted">{count_text(case.progress)}</small>
        </div>
      }
    }
  </data_table.DataTable>
}
