.verdict {
  display: flex;
  align-items: center;
  gap: 0.5rem;
  padding: 0.35rem 0.8rem;
  border-radius: 1rem;
  font-size: 0.875rem;
  color: var(--success);
  background: var(--success-soft);
}

.broken { color: var(--destructive); background: var(--destructive-soft); }
p { margin: 0; font-weight: 600; }
button { flex: none; color: inherit; text-decoration: underline; }
