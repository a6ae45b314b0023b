// The reviewer's queue, with one account open beside it.
import icons { Icon }
import widgets/shortcuts { Command, KeyCaps }
import ../answering
import ../rules/review { Review }
import ../rules/verdicts { accounts_with }
import ../session
import ./account_card { AccountCard }
import ./frame { Frame }
import ./progress { Progress }
import ./queue_list { QueueList }

type Shortcut = keep | remove | pass_on | previous | next | undo

const commands = [
  Command { id: Shortcut.keep, label: "keep", keys: "k" },
  Command { id: Shortcut.remove, label: "remove", keys: "r" },
  Command { id: Shortcut.pass_on, label: "pass", keys: "p" },
  Command { id: Shortcut.undo, label: "undo", keys: "u" },
  Command { id: Shortcut.previous, label: "back", keys: "left" },
  Command { id: Shortcut.next, label: "skip", keys: "right" },
]

fn run(shortcut: Shortcut) {
  match shortcut {
    :keep => answering.decide(answering.shown else return, :keep)
    :remove => answering.remove(answering.shown else return)
    :pass_on => answering.ask_for_recipient(answering.shown else return)
    :previous => answering.move_by(-1)
    :next => answering.move_by(1)
    :undo => answering.undo()
  }
}

pub view QueueScreen() at "/" in Frame {
  var listener = shortcuts.Listener()

  // The keys aren't heard while the focus is in the top bar.
  task take_focus {
    restart on session.reviewer

    Window.focus("desk")
  }

  // On a phone, the next question would otherwise be above the top of the window.
  task show_question {
    restart on answering.shown

    Window.scroll_to("desk")
  }

  fn press(key: KeyEvent) {
    // A key that's held down would decide accounts that nobody had read.
    if not key.repeat and @listener.press(key, commands) is some(shortcut) { run(shortcut) }
  }

  review = session.current else return

  <title>"Queue · Quarterly Access Review"</title>
  <main class="desk" id="desk" tabindex="-1" on.keydown={press(event)}>
    <div>
      <div class="open-account">
        if answering.shown is some(id) {
          <AccountCard review={review} id={id} key={id}/>
        } else {
          <EmptyQueue review={review}/>
        }
      </div>
      <UnderCard/>
    </div>
    <aside aria-label="Your queue">
      <h2>"{session.waiting.size} waiting for you"</h2>
      <Progress review={review}/>
      <QueueList review={review}/>
    </aside>
  </main>
}

view EmptyQueue(review: Review) {
  elsewhere = accounts_with(review, :unreviewed).size

  <div class="empty">
    <Icon name={icons.circle_check_big}/>
    if review.signed is not none {
      <h1>"This review is signed off"</h1>
    } else {
      <h1>"Your queue is empty"</h1>
      if elsewhere == 0 {
        <p>"Every account has a verdict, so the review is ready to sign."</p>
      } else {
        <p>
          "{elsewhere.with_noun("account is", "accounts are")} with other reviewers. To answer, they choose their name in the top corner."
        </p>
      }
    }
    <a class="button primary" href="/record">"Go to the record"</a>
  </div>
}

view UnderCard() {
  <div class="row under-card">
    <span role="status" class="last-step">{answering.last_step?.summary else ""}</span>
    if answering.last_step is not none {
      <button class="link" on.click={answering.undo()}>"Undo"</button>
    }
    <span class="row keys muted end wide-only">
      for command in commands key command.label {
        <span><KeyCaps keys={command.keys}/>" {command.label}"</span>
      }
    </span>
  </div>
}
