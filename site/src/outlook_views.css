.timeline {
  position: relative;
  display: flex;
  height: 0.5rem;
  margin-block: 0.35rem;
  border-radius: 1rem;
  background: var(--muted);
}
.before-exam { border-radius: 1rem 0 0 1rem; background: var(--primary) }
.after-exam { border-radius: 0 1rem 1rem 0; background: var(--destructive) }
.exam-line { position: absolute; inset-block: -0.35rem; width: 2px; background: var(--foreground) }
