@import "stet/look";

/* The build works out the page's colors from this one, the green of a cashew leaf. */
@palette { color: #2f6b3c; gray: warm }

:root {
  --font-size: 16px;
  --spacing: 4.5px;
  --radius: 10px;
  --kernel: light-dark(#d9a441, #e6bd6b);
  --cream: light-dark(#fcf5e4, #2b261c);
}

.kernel { width: 1.4em; height: 1.4em; flex: none; fill: var(--kernel) }
.kernel.hollow { fill: none; stroke: var(--input); stroke-dasharray: 2 1.5 }

.columns.even { align-items: stretch }

.alert { max-width: none }
.list small { white-space: normal }

.signed-out { visibility: hidden }
.sign-in-again { width: 26rem }
.sign-in-again[open] { display: grid; gap: 1rem }
.sign-in-again::backdrop { background: var(--background) }

.person { display: inline-flex; align-items: center; gap: 0.6rem; color: inherit; font-weight: 500; text-decoration: none }
a.person:hover { color: var(--primary-text) }
.badges { display: inline-flex; flex-wrap: wrap; gap: 0.375rem }
