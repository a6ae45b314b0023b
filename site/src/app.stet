import calls { CallError }
import ./views/frame { Frame }
import ./views/handovers_screen
import ./views/map_screen
import ./views/queue_screen
import ./views/record_screen
import ./views/removals_screen

view NotFound(error: CallError) at else in Frame {
  <main class="flow">
    <div class="empty"><h1>{error.message}</h1><a href="/">"Back to the queue"</a></div>
  </main>
}
