@import "stet/look";

/* The blue of an office's stamp, on the warm gray of its paper. */
@palette { color: #27548a; gray: warm }

:root {
  --font-heading: Charter, "Bitstream Charter", "Iowan Old Style", Georgia, serif;
  --decided: light-dark(#2f5f9b, #6ea0dc);
  --waiting: light-dark(#eab648, #e6bd62);
  --skipped: light-dark(#d9502f, #e2603f);
  --silent: light-dark(#a8a29a, #77716a);
  --fast: light-dark(#23836b, #4fbfa0);
}

h1, h2, h3, hgroup p { overflow-wrap: anywhere }
.spread { justify-content: space-between }
.short-form { max-width: 28rem }
.hint { display: block; margin-top: .25rem; color: var(--muted-foreground) }

.sign-in { width: 100%; max-width: 24rem; margin-inline: auto }
.sign-in-dialog { width: 24rem; padding: 0; border: 0; white-space: normal }
.sign-in-dialog .sign-in { margin: 0; border: 0 }
.sign-in-dialog .close { position: absolute; inset-block-start: .75rem; inset-inline-end: .75rem; margin: 0 }
.sign-in > button, .sign-in form > button { width: 100% }
.signed-out { visibility: hidden }
.sign-in-again { width: 26rem; border: 0; background: none; box-shadow: none }
.sign-in-again[open] { display: grid; gap: 1rem }
.sign-in-again > .row { order: -1 }
.sign-in-again::backdrop { background: var(--background) }
fieldset[name=code] { display: contents }
