.transport {
  display: flex;
  flex-wrap: wrap;
  align-items: center;
  gap: 0.5rem 0.375rem;
  padding: 0.75rem 1.25rem;
}

.play { min-width: 6.5rem }
input { flex: 1 1 9rem; width: auto; margin-inline: 0.5rem }
select { width: auto }
.count { min-width: 3.75rem; color: var(--muted-foreground); font-variant-numeric: tabular-nums }
@media (width < 600px) { .play { flex: 1 1 8rem } }
