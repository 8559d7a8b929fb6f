.sign-off { max-width: none }
.sign-off footer button { height: auto; padding-block: 0.6rem; white-space: normal }
.count { height: 2.5rem; touch-action: manipulation }
.count.not-cleared { text-decoration: line-through }
.phrase-number { border: 1px solid var(--border); border-radius: 4px; background: none; color: var(--muted-foreground) }
