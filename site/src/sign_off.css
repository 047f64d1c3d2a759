.verdict { display: grid; gap: .4rem; padding: .9rem 1rem; border-radius: var(--radius); background: var(--wash, var(--secondary)) }
.verdict h2 { display: flex; gap: .5rem; align-items: center; color: var(--ink, inherit); font-size: 1.2rem }
.tone-primary { --wash: var(--selected); --ink: var(--primary-text) }
.tone-success { --wash: var(--success-soft); --ink: var(--success) }
.tone-warning { --wash: var(--warning-soft); --ink: var(--warning) }
.tone-danger { --wash: var(--destructive-soft); --ink: var(--destructive) }
blockquote { margin: 0; padding-inline-start: .75rem; border-inline-start: 3px solid var(--warning-mark); color: inherit; white-space: pre-line; overflow-wrap: anywhere }

h2, p { max-width: none; margin: 0 }
button { width: 100% }
ul { display: grid; gap: .4rem; margin: 0; padding: 0; list-style: none }
li { margin: 0 }
.strained li { display: flex; gap: .75rem; justify-content: space-between; font-size: .8rem }
.strained span { overflow-wrap: anywhere }
.strained b { color: var(--strain-ink); white-space: nowrap }

.signatures p { display: flex; align-items: end; min-height: 2.3rem; padding-bottom: .15rem; border-bottom: 1px solid var(--input) }
.signatures small { color: var(--muted-foreground) }
.ink { color: var(--primary-text); font: italic 1.45rem/1.2 "Iowan Old Style", Georgia, serif }

@media print { button { display: none } }
