@import "stet/look";

/* The build works out the page's colors from this one, the blue of a fjord. */
@palette { color: #14568c; gray: cool }

/* The frame */
:root { --deep: #0c2a45; --font-size: 15px }
.shell > header.dark, .shell > header.dark nav { background: var(--deep) }
.shell > header.dark nav a { color: #c5d6e6 }
.shell > header.dark nav a[aria-current] { background: #ffffff1f; color: #fff }
.shell > header.dark nav a[aria-current] svg { color: #fba55c }
.refusal { display: grid; justify-items: center; gap: 1rem; padding: 4rem 1rem; text-align: center }
.signed-in-as { flex-wrap: nowrap; justify-content: space-between }
.signed-in-as a { display: flex; align-items: center; gap: 0.5rem; min-width: 0; color: inherit; text-decoration: none }

/* Signing in */
.welcome { display: grid; grid-template-columns: repeat(auto-fit, minmax(min(20rem, 100%), 1fr)); place-content: center; align-items: center; gap: 1.5rem; max-width: 58rem; min-height: 100dvh; margin-inline: auto; padding: 1rem }
.introduction { display: grid; gap: 0.75rem; padding: clamp(1.5rem, 5vw, 3rem); border-radius: 1rem; background: linear-gradient(165deg, var(--deep), #14568c) }
.introduction > svg { width: 2.5rem; height: 2.5rem; color: #fba55c }
.introduction > * { margin: 0 }
.introduction ul { display: grid; gap: 0.6rem; padding: 1rem 0 0; list-style: none }
.introduction li { display: flex; align-items: center; gap: 0.75rem; margin: 0 }
.sign-in { width: 100%; max-width: 24rem; margin-inline: auto }
.signed-out { visibility: hidden }
.sign-in-again { width: 26rem; border: 0; background: none; box-shadow: none }
.sign-in-again[open] { display: grid; gap: 1rem }
.sign-in-again > .row { order: -1 }
.sign-in-again::backdrop { background: var(--background) }

/* Forms */
.short-form { max-width: 32rem }
.form-dialog { width: 38rem; text-align: start; white-space: normal }
.fields { display: grid; grid-template-columns: repeat(auto-fit, minmax(9.5rem, 1fr)); gap: 1rem; align-items: start }

/* Each kind of gear has a color of its own. */
.nets { --kind: light-dark(#0f7f78, #4fd1c5) }
.pots { --kind: light-dark(#c2570c, #fba55c) }
.electronics { --kind: light-dark(#4f52c0, #a5a8f7) }
.other { --kind: light-dark(#5b6b7d, #a3b1c2) }
.kind-icon { display: inline-grid; place-items: center; flex: none; width: 2rem; height: 2rem; border-radius: var(--radius); color: var(--kind); background: color-mix(in srgb, var(--kind) 13%, transparent) }

/* The yearly reduction */
.curves { display: grid; grid-template-columns: repeat(auto-fit, minmax(min(22rem, 100%), 1fr)); gap: 1rem }
.curve { display: grid; gap: 0.75rem; margin: 0 }
.curve figcaption { display: flex; align-items: center; gap: 0.6rem; font-size: 1rem; color: inherit }
.curve ol { display: flex; align-items: end; gap: 4px; margin: 0; padding: 0; list-style: none }
.curve li { flex: 1; display: grid; gap: 2px; margin: 0; text-align: center; font-size: 0.8rem; font-variant-numeric: tabular-nums }
.curve .bar { border-radius: 3px 3px 0 0; background: var(--kind); opacity: 0.85 }
.curve li small { color: var(--muted-foreground) }
.list.settings li small { white-space: normal; overflow-wrap: anywhere }

/* Boats and gear */
.stores { display: grid; grid-template-columns: repeat(auto-fit, minmax(min(17rem, 100%), 1fr)); gap: 1rem }
.store { display: flex; flex-direction: column; gap: 0.6rem }
.store > * { margin-block: 0 }
.store header { display: flex; align-items: center; gap: 0.5rem }
.store header svg { color: var(--primary-text) }
.store h2 { margin: 0; font-size: 1.05rem; overflow-wrap: anywhere }
.store footer { display: flex; flex-wrap: wrap; gap: 0.5rem; margin-top: auto; padding-top: 0.4rem }
.amount { margin: 0; font-size: 1.75rem; font-weight: 650; letter-spacing: -0.02em; font-variant-numeric: tabular-nums }
.gear-name { display: inline-flex; align-items: center; gap: 0.6rem }
.gear-name small { display: block; font-weight: normal }
.holdings { display: inline-flex; flex-wrap: wrap; gap: 0.3rem }
.load li { flex-wrap: nowrap; align-items: center; justify-content: space-between }
.load .how-many { flex: none; display: grid; grid-template-columns: 4.25rem 4.75rem; gap: 0.5rem; margin-inline-start: auto }
.load button { padding-inline: 0.25rem }
.load .field-error { grid-column: 1 / -1; order: 1 }

.email { display: block; overflow-wrap: anywhere }

/* A registration mark is painted white on black, as it is on the bow. */
.mark { padding: 0.1em 0.45em; border-radius: 3px; background: #1b2430; color: #fff; font-size: 0.75rem; font-weight: 650; letter-spacing: 0.06em; white-space: nowrap; print-color-adjust: exact }

.kind-bar { display: flex; gap: 2px; height: 0.5rem; overflow: hidden; border-radius: 1rem; background: var(--muted); print-color-adjust: exact }
.kind-bar span { min-width: 3px; background: var(--kind) }
.legend { display: grid; gap: 0.15rem; margin: 0; padding: 0; list-style: none; font-size: 0.875rem; color: var(--muted-foreground) }
.legend li { display: flex; align-items: center; gap: 0.5rem; margin: 0 }
.legend li::before { content: ""; width: 0.5rem; height: 0.5rem; border-radius: 50%; background: var(--kind); print-color-adjust: exact }
.legend span { margin-inline-start: auto; font-variant-numeric: tabular-nums }

/* Entries */
.entry { display: flex; gap: 0.75rem; padding-block: 0.3rem; font-weight: normal; overflow-wrap: anywhere }
.entry-number { flex: none; min-width: 1.75rem; color: var(--muted-foreground); font-variant-numeric: tabular-nums }
.entry strong { margin-inline-end: 0.5rem; font-weight: 550 }
.entry small, .entry q { display: block; color: var(--muted-foreground) }
.entry q { font-style: italic }
.entry.corrected strong { color: var(--muted-foreground); font-weight: normal; text-decoration: line-through }
.stamp { padding: 0.1em 0.5em; border: 1px solid color-mix(in srgb, currentColor 45%, transparent); border-radius: 3px; color: var(--primary-text); font-size: 0.8rem; font-variant-numeric: tabular-nums; white-space: nowrap }

/* Reports. What was declared is blue, and what came late is amber. */
:root { --late: light-dark(#a15c07, #f5b83d); --late-ground: light-dark(#fffaf0, #2a2214) }
h1 .mark { vertical-align: 0.3em; font-size: 0.9rem }
.day-picker { display: flex; flex-flow: row wrap; align-items: end; gap: 0.75rem; max-width: none }
.day-picker button { align-self: end }
.day-picker .form-error { flex-basis: 100% }
.totals { display: grid; grid-template-columns: repeat(auto-fit, minmax(min(15rem, 100%), 1fr)); gap: 1rem }
.totals .card { display: flex; flex-direction: column; gap: 0.35rem }
.totals .card > * { margin: 0 }
.totals h2 { display: flex; align-items: center; gap: 0.45rem; font-size: 0.95rem }
.totals .amount { font-size: 2.1rem }
.totals .declared { border: 2px solid var(--primary-text) }
.totals .declared h2 { color: var(--primary-text) }
.totals .with-late, .difference { border: 1px dashed var(--late); background: var(--late-ground) }
.totals .with-late h2, .late .stamp, .change { color: var(--late) }
.manifest .legend { display: flex; flex-wrap: wrap; gap: 0.25rem 1.5rem; margin-block: 0.5rem 1.25rem }
.sum { display: flex; justify-content: space-between; max-width: none; font-size: 1.1rem; font-weight: 550 }
.difference { display: grid; gap: 0.75rem; break-inside: avoid }
.difference > * { margin: 0 }
.difference h3 { margin: 0; font-size: 1rem }
.difference .change { font-size: 1.15rem; white-space: nowrap }
.difference dl { display: flex; flex-wrap: wrap; gap: 0.5rem 3rem; font-variant-numeric: tabular-nums }
.difference dt { color: var(--muted-foreground); font-size: 0.85rem }
.difference dd { margin: 0 }
.stamped li { flex-wrap: wrap; row-gap: 0; align-items: start }
.stamped .entry { flex: 1 1 20rem }
.stamped .dates { flex: none; display: grid; justify-items: end; gap: 0.15rem; margin-inline-start: auto }

/* Losses */
.badges { display: inline-flex; flex-wrap: wrap; gap: 0.25rem }
@media (min-width: 60rem) {
  .losses td.wrap { min-width: 5rem }
  .losses :is(td, th) + :is(td, th) { padding-inline-start: 0.25rem }
  .losses .badges { flex-direction: column; align-items: start }
}
.summary { display: block; max-width: 9rem; overflow: hidden; font-weight: normal; text-overflow: ellipsis; white-space: nowrap }
.description, .said { white-space: pre-wrap; overflow-wrap: anywhere }
.totals .agreed h2 { color: light-dark(#15713d, #5fd692) }
.answer { display: flex; flex-wrap: wrap; align-items: center; justify-content: space-between; gap: 0.75rem; padding-top: 0.75rem; border-top: 1px solid var(--border) }
.answer > form { flex: 0 1 40rem; flex-wrap: wrap; justify-content: end; margin: 0 }
.answer > form > div { flex: 1 1 14rem }
:is(.doubles, .nearby, .shortfalls) ul { margin: 0.35rem 0 0; overflow-wrap: anywhere }
.verdict { display: grid; margin: 0 }
.why { display: block; color: var(--muted-foreground); font-weight: normal; overflow-wrap: anywhere }
.payments q { overflow-wrap: anywhere }
.payments li b { white-space: nowrap }
.discussion ol { display: grid; gap: 1rem; margin-block: 1rem 1.5rem; padding: 0; list-style: none }
.discussion li { display: flex; gap: 0.75rem; margin: 0 }
.discussion li p { margin: 0.15rem 0 0 }
.deed { color: var(--primary-text); font-weight: 550 }

@media print {
  form, header button, .settlement td button, .button, .shell > header { display: none }
  .totals { grid-template-columns: none; grid-auto-flow: column; grid-auto-columns: 1fr }
  .totals .amount { font-size: 1.5rem }
}
