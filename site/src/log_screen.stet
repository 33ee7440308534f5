// Who did what, newest first.
import ../../src/log
import ./dates
import ./layout { Shell }

view LogScreen(before: Text? = none) at "/log" in Shell {
  live page = await Server.log.newest(before)

  <title>"Log"</title>
  <header>
    <hgroup>
      <h1>"Log"</h1>
      <p>"Who did what, and when. Nobody can edit this."</p>
    </hgroup>
  </header>
  if @page.entries.is_empty() { <p class="empty">"Nothing has happened yet."</p> }
  <ul class="list log">
    for entry in @page.entries {
      <li>
        <p><strong>{entry.name}</strong>" {entry.text}"</p>
        <small class="muted">{dates.date_and_time(entry.at)}</small>
      </li>
    }
  </ul>
  <nav class="row">
    if before is not none { <a href="/log">"Newest entries"</a> }
    if @page.older is some(older) {
      <a href="/log?before={older}" class="end">"Older entries"</a>
    }
  </nav>
}
