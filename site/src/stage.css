.stage { background: var(--night); color: #f6efe0 }

.controls {
  display: flex;
  flex-wrap: wrap;
  align-items: center;
  gap: 8px 20px;
  padding: 8px var(--gutter);
}

#year {
  min-width: 4ch;
  margin: 0;
  font: 3.4rem / 1 var(--font-heading);
  font-variant-numeric: lining-nums tabular-nums;
}

.playback { display: flex; gap: 6px }

.playback button {
  border-color: #ffffff38;
  border-radius: 99px;
  background: #ffffff12;
  color: inherit;
}

.playback button:hover { background: #ffffff28 }
.play { min-width: 5.8rem }

.stage :global([role="tablist"]) {
  gap: 0;
  padding: 3px;
  border: 1px solid #ffffff38;
  border-radius: 99px;
  box-shadow: none;
}

.stage :global([role="tab"]) {
  min-height: 30px;
  margin: 0;
  padding: 0 16px;
  border: 0;
  border-radius: 99px;
  box-shadow: none;
  color: inherit;
}

.stage :global([role="tab"][aria-selected="true"]) {
  background: var(--verdigris);
  color: var(--night);
}

.stage :global([role="tabpanel"]) { position: relative; margin: 0; padding: 0 }

.tally {
  display: flex;
  flex: 1;
  flex-wrap: wrap;
  gap: 0 18px;
  margin: 0;
  padding: 0;
  list-style: none;
  color: #c9d3e2;
  font-size: 0.875rem;
}

.tally li { white-space: nowrap }

.tally li::before {
  content: "";
  display: inline-block;
  box-sizing: border-box;
  width: 11px;
  height: 11px;
  margin-right: 7px;
}

.is-solid::before { background: var(--lamp) }
.is-ghost::before { border: 1px dashed var(--ghost); background: #cfeaff26 }
.is-unbuilt::before { border-bottom: 2px solid #7d8ca3 }
.is-gone::before { border: solid var(--rubble); border-width: 0 3px 4px }

.key {
  margin: 0;
  padding: 0 var(--gutter) 12px;
  color: #a9b7cb;
  font: italic 0.95rem var(--font-heading);
  text-align: center;
}

.invitation {
  position: absolute;
  inset: 70px 16px auto;
  display: grid;
  justify-items: center;
  gap: 14px;
  text-align: center;
}

.invitation p { margin: 0; font: 1.6rem var(--font-heading) }
