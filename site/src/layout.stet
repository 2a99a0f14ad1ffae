// What the screens share.
import avatar { Avatar }
import drafts
import icons { Icon }
import router
import widgets/dialog
import widgets/toasts
import ../../src/account
import ../../src/rows { Shape }
import ./fish_art { FishArt }
import ./sign_in { SignInAgain }

// Goes around every screen.
pub view Layout(children: view()) {
  <title>"Five Fish Derby"</title>
  if Server.session_ended { <SignInAgain/> }

  // An invisible screen keeps its typing and its scroll position.
  <div class.signed-out={Server.session_ended}>children()</div>
  <dialog.ConfirmDialog/>
  <toasts.ToastList/>

  // The last title wins, and the screen's may be private.
  if Server.session_ended { <title>"Sign in again"</title> }
}

// Goes around whatever a visitor can see.
pub view Porch(children: view()) {
  <div class="porch">
    <aside class="water">
      <p class="wordmark"><Icon name={icons.fish}/>"Five Fish Derby"</p>
      <p>
        "Catch it, measure it, let it go. Your best five count, and we'll tell you what to fish for next."
      </p>
      <div class="school">
        for shape in [Shape.pike, :bass, :panfish, :trout, :perch] { <FishArt shape={shape}/> }
      </div>
    </aside>
    <main class="flow narrow">children()</main>
  </div>
}

// Goes around the screens that need an account.
pub view Shell(children: view()) in Layout {
  live name = await Server.account.my_name()
  live is_organizer = await Server.account.is_organizer()
  live section = router.segments().first() else "derbies"

  task live { await Server.follow_changes() }

  <div class="shell">
    <header>
      <a class="brand" href="/"><Icon name={icons.fish}/>"Five Fish Derby"</a>
      <nav>
        <a href="/" aria-current={if @section == "derbies" { "page" }}>
          <Icon name={icons.waves}/>"Derbies"
        </a>
        if @is_organizer {
          <a href="/people" aria-current={if @section == "people" { "page" }}>
            <Icon name={icons.users}/>"People"
          </a>
        }
        <a href="/account" aria-current={if @section == "account" { "page" }}>
          <Icon name={icons.key_round}/>"Account"
        </a>
      </nav>
      <div class="row">
        <Avatar name={@name}/>
        <span class="wide-only">{@name}</span>
        <button class="ghost" on.click={Server.sign_out("/")}>"Sign out"</button>
      </div>
    </header>
    <main class="flow"><drafts.UnsavedDrafts/>children()</main>
  </div>
}

// An input and its label. If what's typed is refused, Stet puts the reason after the label, inside
// the div.
pub view Field(label: Str, ...input) {<div><label>{label} <input .../></label></div>}
