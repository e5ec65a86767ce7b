@import "stet/look";

@palette { color: #0f766e; gray: cool }

:root { --radius: 0.6rem; --font-size: 15px }

/* The drawings' colors. They're set again in a dark part of a light page, such as a diagram. */
:root, .dark {
  --tile: light-dark(#e9eff2, #1b2833);
  --molding: light-dark(#34424f, #3b4a59);
  --edge: light-dark(#5d6d7c, #71849a);
  --metal: light-dark(#9aa8b5, #aab7c3);
  --cord: light-dark(#4b5b6a, #8496a9);
  --picture-0: #4cc9e8;
  --picture-1: #ffbf47;
  --picture-2: #b79bff;
}

.top, main { width: min(100% - 2rem, 76rem); margin-inline: auto }
.top { display: flex; align-items: center; justify-content: space-between; gap: 1rem; padding-block: 1rem }
.top .name { display: flex; align-items: center; gap: 0.5rem; color: inherit; font-weight: 650; text-decoration: none }
.top button { flex: none }
.top .badge { background: var(--card) }
.top .name svg { flex: none; width: 1.4rem; height: 1.4rem; color: var(--primary-text) }
main { padding-block: 0.5rem 4rem }
main > .alert { margin-bottom: 1rem }

.eyebrow { margin: 0 0 0.3rem; color: var(--primary-text); font-size: 0.8rem; font-weight: 700; letter-spacing: 0.06em; text-transform: uppercase }
