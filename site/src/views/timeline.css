.timeline { display: flex; margin: 0.75rem 0 0; padding: 0; list-style: none }

li {
  position: relative;
  flex: 1;
  margin: 0;
  padding: 0.7rem 0.75rem 0 0;
  border: 0 solid var(--input);
  border-top-width: 2px;
}

li.idle { border-style: dashed; border-color: var(--odd) }
li:last-child { flex: none; border-color: transparent }

li::before {
  content: "";
  position: absolute;
  top: -7px;
  left: 0;
  width: 12px;
  height: 12px;
  border-radius: 50%;
  background: var(--foreground);
  box-shadow: 0 0 0 4px var(--card);
}

@media (max-width: 36rem) {
  .timeline { flex-direction: column; margin-left: 6px }
  li { padding: 0 0 0.6rem 1rem; border-width: 0 0 0 2px; line-height: 1.1 }
  li::before { top: 1px; left: -7px }
}
