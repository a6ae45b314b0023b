import calls { CallError }
import widgets/dialog
import ./erasing
import ./session
import ./views/frame { Frame }
import ./views/handovers_screen
import ./views/map_screen
import ./views/queue_screen
import ./views/record_screen
import ./views/removals_screen

// A yes may come after another tab has replaced the review, and these two check for that.
claim never uses dialog.confirm except [session.confirm, erasing.may_erase]

view NotFound(error: CallError) at else in Frame {
  <main class="flow">
    <div class="empty"><h1>{error.message}</h1><a href="/">"Back to the queue"</a></div>
  </main>
}
