.choices { display: grid; gap: 0.5rem }

.choice {
  display: flex;
  gap: 0.6rem;
  align-items: center;
  padding: 0.65rem 0.75rem;
  border: 1px solid var(--border);
  border-radius: var(--radius);
  cursor: pointer;
}

.choice input { margin: 0 }
.choice b { flex: 1; font-weight: 600 }

.choice:has(:checked) {
  border-color: var(--workout);
  background: color-mix(in srgb, var(--workout) 9%, transparent);
}
