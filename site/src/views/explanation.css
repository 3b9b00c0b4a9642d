.explanation { flex: 1 1 12rem; min-width: 0 }
.accepted { --tone: var(--accept); --reason: var(--divide) }
.rejected { --tone: var(--loop); --reason: var(--loop) }
h2 { margin: 0 0 0.25rem; font-size: 1.4rem; color: var(--tone, inherit) }
p { margin: 0; max-width: none; font-size: 0.95rem }

.evidence { display: flex; flex-wrap: wrap; align-items: center; gap: 0.375rem; margin: 0.5rem 0 0; padding: 0; list-style: none; font-size: 0.8125rem }
.evidence li { margin: 0 }
.exhibit { padding: 0.0625rem 0.5rem; border: 1px solid; border-radius: 1rem; color: var(--reason) }
.exhibit.as-subject { border-color: var(--tone); background: var(--tone); color: var(--paper) }
