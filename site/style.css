@import "stet/look";

/* The blue of backstage work lights. It leaves green, amber and red free to say how a line is loaded. */
@palette { color: #3452c7 }

.account { height: auto; text-align: start; line-height: 1.2 }
.account small { display: block; font-weight: 400 }

.doorway { width: 100%; max-width: 26rem; margin: 10vh auto 0; padding: 1rem }
.doorway h1 { font-size: 1.25rem }
.wordmark { display: flex; gap: .6rem; align-items: center; justify-content: center; font-size: 1.75rem; font-weight: 700 }
.wordmark svg { width: 2.25rem; height: 2.25rem; color: var(--primary-text) }
.motto { margin-block: -.5rem .75rem; text-align: center }

.signed-out { visibility: hidden }
.sign-in-again { width: 28rem; border: 0; background: none; box-shadow: none }
.sign-in-again[open] { display: grid; gap: 1rem }
.sign-in-again > .row { order: -1 }
.sign-in-again .doorway { margin: 0; padding: 0 }
.sign-in-again::backdrop { background: var(--background) }

hgroup, h2, h3 { overflow-wrap: anywhere }
.fields { display: grid; grid-template-columns: repeat(auto-fit, minmax(9rem, 1fr)); gap: 1rem; align-items: start }
@media screen { :root:has(:modal) { overflow: hidden } }
.two-lines { display: grid; padding-block: .35rem }

/* Everything that shows a line's load takes its colors from one of these. */
.strain-safe { --strain-mark: var(--success-mark); --strain-ink: var(--foreground); --strain-wash: var(--muted) }
.strain-close { --strain-mark: var(--warning-mark); --strain-ink: var(--warning); --strain-wash: var(--warning-soft) }
.strain-over { --strain-mark: var(--destructive); --strain-ink: var(--destructive); --strain-wash: var(--destructive-soft) }
dialog.roomy { width: 42rem }

@media screen { .on-paper { display: none } }
@media print { .on-screen, .account { display: none } }

/* A browser repeats a table's heading on every sheet, and leaves room for it. A screen that has one is printed even if a dialog is open. */
@media print {
  main:has(> .sheet-heading) { display: table; table-layout: fixed; width: 100%; padding-block: 0 }
  .sheet-heading { display: table-header-group; break-inside: avoid }
  .sheet-heading p { max-width: none; margin: 0; padding-block: .3rem .6rem; font-size: .8rem; font-weight: 600; line-height: 1.3; overflow-wrap: anywhere }
  .sheet-heading ~ dialog, .sheet-heading ~ * dialog { display: none }
}
