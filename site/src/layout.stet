// The frames that go around the screens.
import avatar { Avatar }
import icons { Icon }
import router
import widgets/dialog
import widgets/toasts
import ../../src/account
import ./sign_in { SignInAgain }

// Goes around every screen.
pub view Layout(children: view()) {
  <title>"The Discipline Book"</title>
  if Server.session_ended { <SignInAgain/> }

  // An invisible screen keeps its typing and its scroll position.
  <div class.signed-out={Server.session_ended}>children()</div>
  <dialog.ConfirmDialog/>
  <toasts.ToastList/>

  // The last title wins, and the screen's may be private.
  if Server.session_ended { <title>"Sign in again"</title> }
}

// Goes around the screens that need no account.
pub view Doorway(children: view()) {
  <div class="doorway">
    <aside>
      <p class="brand"><Icon name={icons.book_marked}/>"The Discipline Book"</p>
      <p class="motto">"Who may take the floor tonight?"</p>
      <p>"Suspensions and appeals, counted against the games that were really played."</p>
    </aside>
    <main class="stack">children()</main>
  </div>
}

// Goes around the screens that need an account.
pub view Shell(children: view()) in Layout {
  live me = await Server.account.me()

  // A board that's left open at the arena has to follow each ruling.
  task live { await Server.follow_changes() }

  // Games begin and days end without anything being saved.
  task follow_clock {
    loop {
      await sleep(1m)
      Server.refresh()
    }
  }

  <div class="shell side">
    <header class="dark">
      <a class="brand" href="/"><Icon name={icons.book_marked}/>"Discipline Book"</a>
      <nav>
        <SectionLink href="/" section="" icon={icons.lamp_ceiling} label="Tonight"/>
        <SectionLink href="/clubs" section="clubs" icon={icons.shield} label="Clubs"/>
        <SectionLink
          href="/schedule"
          section="schedule"
          icon={icons.calendar_days}
          label="Schedule"
        />
        <SectionLink href="/cases" section="cases" icon={icons.scale} label="Cases"/>
        <SectionLink href="/log" section="log" icon={icons.scroll_text} label="Log"/>
        if @me.duties.has(:appoint) {
          <SectionLink href="/people" section="people" icon={icons.users} label="People"/>
        }
      </nav>
      <div class="row account">
        <a href="/account" aria-label="Your account">
          <Avatar name={@me.name}/>
          <span class="wide-only">{@me.name} <small>{title_of(@me)}</small></span>
        </a>
        <button class="ghost icon" aria-label="Sign out" on.click={Server.sign_out("/")}>
          <Icon name={icons.log_out}/>
        </button>
      </div>
    </header>
    <main class="flow">children()</main>
  </div>
}

fn title_of(me: account.Me) -> Str {
  if me.role is :member and me.is_coach { "coach" } else { me.role.name }
}

view SectionLink(section: Str, icon: icons.Drawing, label: Str, ...a) {
  live is_current = (router.segments().first() else "") == section

  <a aria-current={if @is_current { "page" }} ...>
    <Icon name={icon}/>{label}
  </a>
}

// An input and its label. If what's typed is refused, Stet puts the reason after the label, inside
// the div.
pub view Field(label: Str, ...input) {<div><label>{label} <input .../></label></div>}
