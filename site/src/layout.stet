// What the screens share.
import avatar { Avatar }
import icons { Icon }
import router
import widgets/dialog
import widgets/toasts
import ../../src/account
import ./sign_in { SignInAgain }

// Goes around every screen.
pub view Layout(children: view()) {
  <title>"Set the Line"</title>
  if Server.session_ended { <SignInAgain/> }

  // An invisible screen keeps its typing and its scroll position.
  <div class.signed-out={Server.session_ended}>children()</div>
  <dialog.ConfirmDialog/>
  <toasts.ToastList/>

  // The last title wins, and the screen's may be private.
  if Server.session_ended { <title>"Sign in again"</title> }
}

// Goes around the screens that need an account.
pub view Shell(children: view()) in Layout {
  live me = await Server.account.me()

  task live { await Server.follow_changes() }

  <div class="shell">
    <header>
      <Brand/>
      <nav>
        <a href="/" aria-current={current("")}>
          <Icon name={icons.circle_question_mark}/>"Questions"
        </a>
        <a href="/standings" aria-current={current("standings")}>
          <Icon name={icons.trophy}/>"Standings"
        </a>
        <a href="/results" aria-current={current("results")}>
          <Icon name={icons.scroll_text}/>"Results"
        </a>
        <a href="/rules" aria-current={current("rules")}><Icon name={icons.book_open}/>"Rules"</a>
        if @me.is_quizmaster {
          <a href="/people" aria-current={current("people")}><Icon name={icons.users}/>"People"</a>
        }
      </nav>
      <div class="row">
        <a class="me" href="/account" aria-label="Your account">
          <Avatar name={@me.name}/>
          <span class="wide-only">{@me.name}</span>
        </a>
        // This waits for unfinished saves itself, and holds even if the tab is closed meanwhile.
        <button class="ghost small" on.click={Server.sign_out("/")}>"Sign out"</button>
      </div>
    </header>
    <main class="flow">children()</main>
  </div>
}

fn current(section: Str) -> Literal? {
  if (router.segments().first() else "") == section { "page" } else { none }
}

// Goes around the screens for choosing a password.
pub view Lobby(children: view()) in Layout {
  <main class="flow narrow lobby">
    <Brand/>
    children()
  </main>
}

pub view Brand() {
  <a class="brand" href="/"><Icon name={icons.separator_horizontal}/>"Set the Line"</a>
}

// A form that edits a draft has to have a `key`, so that it starts afresh for another record. This
// is the key of one that never shows another.
pub const only_record = 1

// An input and its label. If what's typed is refused, Stet puts the reason after the label, inside
// the div.
pub view Field(label: Str, ...input) {<div><label>{label} <input .../></label></div>}
