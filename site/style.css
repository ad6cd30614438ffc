@import "stet/look";

@palette { color: #0b7a69; gray: warm }

/* Whoever is looking is always green, and their partner is always orange. */
:root {
  --radius: 0.625rem;
  --font-size: 0.9375rem;
  --font-heading: ui-serif, "Iowan Old Style", Charter, Georgia, serif;
  --me: light-dark(#0b7a69, #4fd1b8);
  --partner: light-dark(#bf4a1a, #ffa272);
  --on-side: light-dark(#fff, #14211e);
}

/* A name, a stake or a note may be one long word, and a name can be in a badge or a toast. */
main, .toasts { overflow-wrap: anywhere }
main .badge { max-width: 100%; white-space: normal }
main .number { overflow-wrap: normal }

.me { --side: var(--me) }
.partner { --side: var(--partner) }

.sign-in { width: 100%; max-width: 24rem; margin-inline: auto }
.signed-out { visibility: hidden }
.sign-in-again { width: 26rem; border: 0; background: none; box-shadow: none }
.sign-in-again[open] { display: grid; gap: 1rem }
.sign-in-again > .row { order: -1 }
.sign-in-again::backdrop { background: var(--background) }
fieldset[name=code] { display: contents }

.avatar:is(.me, .partner) { background: var(--side); color: var(--on-side) }
.outcome.i_won { background: var(--me); color: var(--on-side) }
.outcome.partner_won { background: var(--partner); color: var(--on-side) }

/* Two columns where there's room. Neither stretches to the other's height. */
.halves { display: grid; grid-template-columns: repeat(auto-fit, minmax(min(24rem, 100%), 1fr)); gap: 1.25rem; align-items: start }
.halves > .stack:not(.card) { --gap: 1.25rem }

.shell nav .badge { color: var(--on-side); background: var(--partner) }
.own-name { max-width: 10rem; overflow: hidden; text-overflow: ellipsis; white-space: nowrap }
