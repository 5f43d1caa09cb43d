// The frame around every screen. Each screen has a file of its own.
import icons { Icon }
import router
import widgets/dialog
import widgets/toasts
import widgets/tooltips
import ./admin/screen as admin
import ./call/screen as call
import ./demo/harbor_finch
import ./queue
import ./sample_mail

pub view Frame(children: view()) {
  live section = router.segments().first() else ""

  <div class="shell">
    <header>
      <a class="brand" href="/"><Icon name={icons.mail_search}/>"Where Did That Email Go"</a>
      <nav>
        <a href="/" aria-current={if @section is "" | "tickets" | "callers" { "page" }}>
          <Icon name={icons.headset}/>"Help desk"
        </a>
        <a href="/settings" aria-current={if @section == "settings" { "page" }}>
          <Icon name={icons.sliders_horizontal}/>"Settings"
        </a>
        <a href="/samples" aria-current={if @section == "samples" { "page" }}>
          <Icon name={icons.mails}/>"Sample mail"
        </a>
      </nav>
      <div class="row muted wide-only">{harbor_finch.name}</div>
    </header>
    children()
    <dialog.ConfirmDialog/>
    <toasts.ToastList/>
    <tooltips.Tooltips/>
  </div>
}

pub view NotFound() {
  <main class="flow narrow">
    <title>"Return to sender"</title>
    <h1>"Return to sender"</h1>
    <p>"There’s nothing at this address. " <a href="/">"Go back to the help desk."</a></p>
  </main>
}

view Lost() at else in Frame { <NotFound/> }
