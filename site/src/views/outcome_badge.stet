import ../rules/outcome { Outcome }

pub view OutcomeBadge(outcome: Outcome) {
  <span class="badge" class.success={outcome == :keep} class.danger={outcome == :remove}>
    {outcome.label}
  </span>
}
