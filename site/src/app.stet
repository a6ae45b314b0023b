import widgets/dialog
import widgets/toasts
import ./session
import ./views/setup { Setup }

view Page() {
  if session.current is some(review) {
    <h1>"{review.entries.size} accounts to review"</h1>
  } else {
    <Setup/>
  }
  <dialog.ConfirmDialog/>
  <toasts.ToastList/>
}
