@import "stet/look";

@palette { color: #1f5f9e; gray: cool }

/* Each part has one color, wherever it's shown. */
:root {
  --outer: light-dark(#2563b0, #7db2f2);
  --inner: light-dark(#0b7d6e, #4fcdb9);
  --ball: light-dark(#a55f06, #f0b25a);
}

.logo { width: 1.75rem; height: 1.75rem; flex: none }
.lobby { max-width: 28rem; padding-top: 9vh }
.lobby > hgroup { display: grid; justify-items: center; gap: .5rem; text-align: center }
.lobby .logo { width: 5rem; height: 5rem }
.lobby-title { font-size: 1.5rem; font-weight: 650; color: var(--foreground) }

.form-card { max-width: 36rem }
.field-row { display: grid; grid-template-columns: repeat(auto-fit, minmax(9rem, 1fr)); gap: 1rem; align-items: start }

.sign-in { width: 100%; max-width: 24rem; margin-inline: auto }
.signed-out { visibility: hidden }
.sign-in-again { width: 26rem; border: 0; background: none; box-shadow: none }
.sign-in-again[open] { display: grid; gap: 1rem }
.sign-in-again > .row { order: -1 }
.sign-in-again::backdrop { background: var(--background) }
fieldset[name=code] { display: contents }
