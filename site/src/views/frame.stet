// What surrounds every screen. Until there's a review, it shows the setup in their place.
import icons { Icon }
import router
import widgets/dialog
import widgets/toasts
import ../session
import ../wording
import ./review_menu { ReviewMenu }
import ./setup { Setup }

pub view Frame(children: view()) {
  if session.current is some(review) {
    <div class="shell">
      <header>
        <a class="brand" href="/">
          <Icon name={icons.key_round}/>"{wording.quarter(review.directory)} review"
        </a>
        <nav>
          <a href="/" aria-current={current_page("")} on.click={Window.focus("desk")}>
            <Icon name={icons.inbox}/>"Queue"
          </a>
          <a href="/record" aria-current={current_page("record")}>
            <Icon name={icons.signature}/>"Record"
          </a>
        </nav>
        <div class="row"><ReviewMenu review={review}/></div>
      </header>
      children()
    </div>
  } else {
    <Setup/>
  }
  <dialog.ConfirmDialog/>
  <toasts.ToastList/>
}

fn current_page(segment: Str) -> Literal? {
  if (router.segments().first() else "") == segment { "page" } else { none }
}
