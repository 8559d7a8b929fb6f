.chart { --names: clamp(5.5rem, 18vw, 11rem); position: relative; display: grid; grid-template-columns: var(--names) minmax(0, 1fr); gap: 5px 0; align-items: center }
.dancer { display: flex; align-items: center; gap: 0.4rem; padding-right: 0.6rem; color: var(--muted-foreground); font-size: 0.875rem; text-decoration: none }
.dancer > :first-child { overflow: hidden; text-overflow: ellipsis; white-space: nowrap }
.dancer:hover { text-decoration: underline }
.dancer.performs { color: var(--foreground); font-weight: 600 }
.faded { opacity: 0.45 }
.track { position: relative; height: 1.4rem; border-radius: 3px; overflow: hidden }
.bar { position: absolute; top: 0; bottom: 0; box-sizing: border-box }
.ruler { position: relative; grid-column: 2; height: 1.4rem; font-size: 0.75rem; line-height: 1.4rem }
.ruler:empty { display: none }
.section, .tick { padding-left: 0.25rem; overflow: hidden; white-space: nowrap }
.section { border-right: 2px solid var(--background); background: var(--selected); color: var(--primary-text); font-weight: 600; text-overflow: ellipsis }
.tick { border-left: 1px solid var(--input); color: var(--muted-foreground) }
.overlay { position: absolute; inset: -4px 0 -5px var(--names); pointer-events: none }
.frame { border-radius: 3px; outline: 2px solid var(--primary-text); transition: left 200ms, width 200ms }
