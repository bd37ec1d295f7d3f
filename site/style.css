@import "stet/look";

@palette { color: #b5432f; gray: warm }

:root {
  --font-heading: "Iowan Old Style", "Palatino Linotype", Palatino, Georgia, serif;
  --radius: 10px;
  --paper: #f7efdd;
  --sheet: #fffbf1;
  --rule: #e2d4b6;
  --ink: #3b2a20;
  --faint-ink: #75624f;
  --trouble: #bb3a26;
  --circle: #8a3fa0;
  --peace: #3d7a4a;
}

body { min-height: 100dvh; background: var(--paper); color: var(--ink); }

main {
  display: grid;
  grid-template-columns: minmax(0, 1fr) 24rem;
  gap: 0.6rem 1rem;
  /* The page narrows in a low window, so that the whole yard stays in view. */
  max-width: max(66rem, (100dvh - 15.5rem) * 1000 / 640 + 27rem);
  margin: 0 auto;
  padding: 0.7rem 1rem;
  background: none;
  color: var(--ink);
}

h2, h3 { font-family: var(--font-heading); letter-spacing: 0; }

:is(.masthead, .guide, .fixture-buttons) button:not(.primary, [aria-pressed="true"]) {
  border: 1px solid #cdbb98;
  background: var(--sheet);

  &:hover { background: white; }
}

.masthead { grid-column: 1 / -1; display: flex; flex-wrap: wrap; align-items: center; gap: 0.5rem 1rem; }
.masthead h1 { margin: 0 auto 0 0; font-size: 1.9rem; font-style: italic; color: var(--ink); }
.outdoors { display: grid; gap: 0.6rem; align-content: start; }
.stage { position: relative; overflow: hidden; border: 2px solid var(--ink); border-radius: 16px; }


/* The notebook takes the height of the yard's column, and scrolls inside it. */
.notebook { display: flex; flex-direction: column; contain: size; overflow: hidden; border: 1px solid var(--rule); border-radius: 16px; background: var(--sheet); }
.notebook [role="tablist"] { flex: none; margin: 0; padding: 0.2rem 0.8rem 0; }
.notebook [role="tab"] { flex: 1; justify-content: center; font: 700 1.05rem var(--font-heading); }
.notebook [role="tabpanel"] { flex: 1; margin: 0; padding: 0.7rem; overflow-y: auto; }

.tray { display: flex; flex-wrap: wrap; align-items: center; justify-content: space-between; gap: 0.5rem; }

@media (max-width: 60rem) {
  main { grid-template-columns: minmax(0, 1fr); padding: 0.6rem; }
  .masthead { column-gap: 0.6rem; }
  .masthead h1 { font-size: 1.5rem; }
  .tray { justify-content: space-around; }
  .notebook { contain: none; min-height: 24rem; max-height: 90dvh; }
}

/* Each hen's plumage, and the color of her eggs. */
.hen-duchess { --body: #f7f3e8; --wing: #e6e0d0; --neck: #b9b6b0; --tail: #2f3136; --egg: #d9ae7c; }
.hen-marigold { --body: #efb455; --wing: #e09c38; --neck: #f5c773; --tail: #d28a2c; --egg: #fbc99f; }
.hen-pepper { --body: #4b4d54; --wing: #3c3e45; --neck: #85878d; --tail: #3c3e45; --egg: #f3b9bb; }
.hen-ruby { --body: #9c3a22; --wing: #7f2b19; --neck: #b9532b; --tail: #3a2622; --egg: #a96d3e; }
.hen-juniper { --body: #93a3b8; --wing: #788aa3; --neck: #62728b; --tail: #55637a; --egg: #9fd0e8; }
.hen-button { --body: #fbeed8; --wing: #f1dcbc; --neck: #fff6e6; --tail: #f6e5c9; --egg: #f7e9bd; }
.hen-olive { --body: #85805a; --wing: #696542; --neck: #a89c66; --tail: #4a4832; --egg: #939a4e; }
.hen-cocoa { --body: #352c2b; --wing: #483b38; --neck: #bd6a2e; --tail: #24302c; --egg: #64371f; }
.hen-pearl { --body: #ffffff; --wing: #edf0f3; --neck: #ffffff; --tail: #f3f5f7; --egg: #ffffff; }
.hen-hazel { --body: #a06c42; --wing: #74502f; --neck: #e2a844; --tail: #4c3826; --egg: #c9683f; }
.hen-clover { --body: #d3a48c; --wing: #a09a92; --neck: #efe3c2; --tail: #79746e; --egg: #b2e3c4; }
.hen-damson { --body: #33304a; --wing: #2b4a4c; --neck: #494266; --tail: #22383c; --egg: #b088ab; --lid: #e9e2f2; }
