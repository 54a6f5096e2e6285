// The frames that the screens are drawn in.
import avatar { Avatar }
import icons { Icon }
import router
import widgets/dialog
import widgets/toasts
import widgets/tooltips
import ../../src/account { Profile }
import ./sign_in { SignInAgain, SignInButton }

// Goes around every screen.
view Layout(children: view()) {
  <title>"Whose Application Is Next"</title>
  if Server.session_ended { <SignInAgain/> }

  // An invisible screen keeps its typing and its scroll position.
  <div class.signed-out={Server.session_ended}>children()</div>
  <dialog.ConfirmDialog/>
  <toasts.ToastList/>
  <tooltips.Tooltips/>

  // The last title wins, and the screen's may be private.
  if Server.session_ended { <title>"Sign in again"</title> }
}

// Goes around errors and the forms for getting in, so it asks nothing of the server.
pub view NarrowLayout(children: view()) in Layout {
  <div class="shell">
    <header><Brand/></header>
    <main class="flow narrow">children()</main>
  </div>
}

// Goes around the app's own screens.
pub view Shell(children: view()) in Layout {
  live me = await Server.account.me()

  task live { await Server.follow_changes() }

  <div class="shell">
    <header>
      <Brand/>
      if @me is some(me) {
        <Navigation me={me}/>
        <a class="end" href="/account" aria-label="Your account"><Avatar name={me.name}/></a>
      } else {
        <div class="end"><SignInButton label="Sign in or join"/></div>
      }
    </header>
    <main class="flow">children()</main>
  </div>
}

view Brand() {
  <a class="brand" href="/"><Icon name={icons.layers}/>"Whose Application Is Next"</a>
}

view Navigation(me: Profile) {
  live section: Text = router.segments().first() else "queues"

  <nav>
    <a href="/" aria-current={if @section == "queues" { "page" }}>
      <Icon name={icons.chart_column_stacked}/>"Queues"
    </a>
    <a href="/cases" aria-current={if @section == "cases" { "page" }}>
      <Icon name={icons.file_clock}/>"My cases"
    </a>
    if me.is_moderator {
      <a href="/permits" aria-current={if @section == "permits" { "page" }}>
        <Icon name={icons.stamp}/>"Permits"
      </a>
    }
    if me.is_admin {
      <a href="/people" aria-current={if @section == "people" { "page" }}>
        <Icon name={icons.users}/>"People"
      </a>
    }
  </nav>
}
