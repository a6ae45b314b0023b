// What surrounds every screen. Until there's a review, it shows the setup in their place.
import icons { Icon }
import router
import widgets/dialog
import widgets/toasts
import widgets/tooltips
import ../rules/handovers { handovers }
import ../rules/review { Review }
import ../rules/verdicts { accounts_with }
import ../session
import ../wording
import ./review_menu { ReviewMenu }
import ./setup { Setup }
import ./who_are_you { WhoAreYou }

pub view Frame(children: view()) {
  if session.current is some(review) and session.reviewer is none {
    <WhoAreYou review={review}/>
  } else if session.current is some(review) {
    // The key withdraws every screen's open questions when another tab replaces the review.
    <div class="shell" key={session.identity}>
      <header>
        <a class="brand" href="/">
          <Icon name={icons.key_round}/>"{wording.quarter(review.directory)} review"
        </a>
        <Navigation review={review}/>
        <div class="row"><ReviewMenu review={review}/></div>
      </header>
      children()
    </div>
  } else {
    <Setup/>
  }
  <dialog.ConfirmDialog/>
  <toasts.ToastList/>
  <tooltips.Tooltips/>
}

view Navigation(review: Review) {
  <nav>
    <NavLink
      href="/"
      segment=""
      on.click={if router.segments().is_empty() { Window.focus("desk") }}
    >
      <Icon name={icons.inbox}/>"Queue"
    </NavLink>
    <NavLink href="/map" segment="map"><Icon name={icons.layout_grid}/>"Map"</NavLink>
    <NavLink href="/removals" segment="removals" count={accounts_with(review, :remove).size}>
      <Icon name={icons.user_minus}/>"Removals"
    </NavLink>
    <NavLink href="/handovers" segment="handovers" count={handovers(review).size}>
      <Icon name={icons.send}/>"Handovers"
    </NavLink>
    <NavLink href="/record" segment="record"><Icon name={icons.signature}/>"Record"</NavLink>
  </nav>
}

view NavLink(segment: Str, count: Int = 0, children: view(), ...a) {
  <a aria-current={if (router.segments().first() else "") == segment { "page" }} ...>
    children()
    if count > 0 {
      <span class="badge wide-only" aria-hidden="true">"{count}"</span>
    }
  </a>
}
