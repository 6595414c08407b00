.reports { margin: 0; padding: 0; list-style: none }
.reports > li { display: flex; gap: 0.9rem; margin: 0; padding-block: 0.85rem }
.reports > li + li { border-top: 1px solid var(--border) }
.remark { max-width: 65ch }
.byline { font-size: 0.87em; color: var(--muted-foreground) }
.byline button { font-size: inherit }
