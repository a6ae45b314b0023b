import ../rules/verdicts { VerdictKind }

pub view VerdictBadge(kind: VerdictKind) {
  <span class="badge" class.success={kind == :keep} class.danger={kind == :remove}>
    {kind.label}
  </span>
}
