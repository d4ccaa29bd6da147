section {
  grid-column: 1 / -1;
  border-color: var(--alarm-text);
  background: light-dark(#fcefe9, #2a1b1c);
  scroll-margin: 16px;
}

section > header { flex-wrap: wrap; margin-bottom: 0 }
h2 { color: var(--alarm-text); scroll-margin: 32px }
#shortfall { margin: 0 0 16px }

ol {
  display: grid;
  grid-template-columns: repeat(auto-fit, minmax(12rem, 1fr));
  gap: 26px;
  margin: 0;
  padding: 0;
  list-style: none;
}

li {
  position: relative;
  display: flex;
  flex-direction: column;
  gap: 10px;
  margin: 0;
  padding: 14px 18px;
  border: 2px solid var(--copper-text);
  border-radius: 22px;
  background: var(--background);
}

li:hover { box-shadow: 0 0 0 4px #ec864840 }

/* This is the ring that joins a link to the next. */
li:not(.broken)::after {
  content: "";
  position: absolute;
  z-index: 1;
  top: 50%;
  left: calc(100% + 15px);
  box-sizing: border-box;
  width: 54px;
  height: 18px;
  border: 4px solid #c9773f;
  border-radius: 9px;
  translate: -50% -50%;
}

.upshot {
  display: flex;
  align-items: center;
  gap: 10px;
  overflow-wrap: anywhere;
  --portrait-size: 48px;
}

.snap { display: grid; flex: none; place-items: center; width: 48px; height: 48px; font-size: 26px }
.left-out { border-color: var(--alarm-text); border-style: dashed }
.badge { margin-top: 6px }
.broken .conclusion, .snap { color: var(--alarm-text) }
footer { display: flex; flex-wrap: wrap; gap: 6px }

@media (max-width: 60rem) {
  ol { grid-template-columns: 1fr }
  li:not(.broken)::after { top: calc(100% + 15px); left: 50%; rotate: 90deg }
}
