.notebook {
  --ink: #3a3026;
  --faint-ink: #6f6250;
  --rule: rgb(90 110 140 / 0.25);

  grid-area: notebook;
  display: flex;
  flex-direction: column;
  padding: 12px 14px 4px 26px;
  color: var(--ink);
  background:
    radial-gradient(circle, #2a2220 3.5px, transparent 4.5px) 4px 8px / 16px 26px repeat-y,
    linear-gradient(100deg, #e9dcbd, #f8f0da 12%, #f4ead0);
  border-radius: 4px 12px 12px 4px;
  box-shadow: 3px 3px 0 #d8c9a6, 6px 6px 0 #7a3a2a, 0 14px 40px rgb(0 0 0 / 0.45);
}

header {
  display: flex;
  align-items: baseline;
  justify-content: space-between;
  padding-bottom: 6px;
}

header p { margin: 0; font-size: 0.85rem; font-style: italic; color: var(--faint-ink); }
h2 { margin: 0; font-size: 1.3rem; font-style: italic; font-weight: 500; }
ul, ol { margin: 0; padding: 0; list-style: none; }
ul { display: grid; flex: 1; overflow-y: auto; scrollbar-width: thin; }

.entry {
  position: relative;
  display: grid;
  grid-template-columns: 58px minmax(0, 1fr);
  column-gap: 10px;
  align-content: center;
  padding: 7px 4px;
  border-top: 1px solid var(--rule);
}

.entry:hover { background: rgb(255 255 255 / 0.3); }
.entry.followed { background: rgb(255 214 110 / 0.35); }

.portrait {
  grid-row: span 2;
  align-self: center;
  width: 58px;
  background: color-mix(in srgb, currentColor 22%, #fffaf0);
  border: 2px solid;
  border-radius: 50%;
}

h3 { display: flex; gap: 8px; align-items: baseline; margin: 0; font-size: 1.1rem; white-space: nowrap; }
h3 small { font-size: 0.82rem; font-style: italic; font-weight: 400; color: var(--faint-ink); }
h3 .gift { padding: 0 7px; color: var(--ink); background: #ffd878; border-radius: 9px; }
h3 button { font: inherit; font-weight: 700; color: inherit; }

/* The whole entry is the button's target. */
h3 button::after { content: ""; position: absolute; inset: 0; }

dl {
  display: grid;
  grid-template-columns: auto minmax(0, 1fr);
  gap: 0 8px;
  align-items: center;
  margin: 0;
  font-size: 0.82rem;
  line-height: 1.3;
}

dt { font-size: inherit; color: var(--faint-ink); }
dd { display: grid; grid-template-columns: minmax(0, 1fr) 4.9em; gap: 6px; align-items: center; margin: 0; }
.figure { color: var(--ink); text-align: end; white-space: nowrap; font-variant-numeric: lining-nums; }

.bar { height: 5px; background: rgb(90 70 40 / 0.15); border-radius: 3px; }
.bar span { display: block; height: 100%; background: currentColor; border-radius: inherit; opacity: 0.65; transition: width 0.4s; }

.courage { row-gap: 0; line-height: 1.1; }
.courage svg { grid-row: span 2; width: 100%; max-width: 160px; fill: currentColor; }
.gap { align-self: end; }
.share { align-self: start; color: var(--faint-ink); white-space: normal; }
rect { opacity: 0.08; }
line { stroke: currentColor; opacity: 0.3; }
polyline { fill: none; stroke: currentColor; stroke-width: 2; stroke-linejoin: round; }

.note, .notes { grid-column: 1 / -1; margin: 2px 0 0; font-size: 0.92rem; font-style: italic; line-height: 1.35; color: #2c3f66; }
.notes { position: relative; max-height: 8.1em; scrollbar-width: thin; overflow-y: auto; }
.notes h4 { position: sticky; top: 0; margin: 0; background: #f9e4ae; font-size: 0.8rem; font-style: normal; color: var(--faint-ink); border-bottom: 1px solid var(--rule); }
.notes section + section { margin-top: 4px; }
.notes small { display: inline-block; width: 2em; color: var(--faint-ink); }

/* Beside the yard, the notebook takes the yard's height and scrolls if it has to. */
@media (width >= 900px) {
  .notebook { contain: size; }
}

@media (width >= 900px) and (height < 720px), (900px <= width < 1200px) {
  .entry { padding-block: 3px; }
  .portrait { width: 52px; }
  .courage svg { max-width: 88px; }
  h3 { font-size: 1rem; line-height: 1.2; }
}
