.masthead {
  display: flex;
  flex-wrap: wrap;
  align-items: center;
  justify-content: space-between;
  gap: 6px 24px;
  padding: 10px var(--gutter);
  border-bottom: 1px solid #ffffff18;
  background: #101b2d;
  color: #f6efe0;
}

hgroup { display: flex; flex-flow: row wrap; align-items: baseline; gap: 0 16px }
h1 { margin: 0; font-size: 1.6rem }
em { color: var(--verdigris) }
p { margin: 0; color: #a9b7cb; font: italic 1rem var(--font-heading) }
.tools { display: flex; align-items: center; gap: 4px; min-width: 0 }

.town {
  flex: 0 1 auto;
  min-width: 0;
  border-radius: 99px;
  background: #ffffff14;
  color: inherit;
  font-weight: 400;
}

.town:hover { background: #ffffff28 }
.town b { max-width: 14rem; overflow: hidden; text-overflow: ellipsis }
