.kinds {
  display: grid;
  width: 100%;
  grid-template-columns: repeat(auto-fill, minmax(76px, 1fr));
  gap: 4px;
  --portrait-size: 64px;
}

.kinds label {
  position: relative;
  display: flex;
  flex-direction: column;
  align-items: center;
  gap: 3px;
  padding: 6px 0 3px;
  border: 2px solid transparent;
  border-radius: 10px;
  font-size: 0.75rem;
  text-transform: capitalize;
  cursor: pointer;
}

.kinds input {
  position: absolute;
  inset: 0;
  width: 100%;
  height: 100%;
  margin: 0;
  opacity: 0;
  cursor: pointer;
}

.kinds label:has(:checked) { border-color: var(--primary); background: var(--accent) }
.kinds label:has(:focus-visible) { outline: 2px solid var(--ring); outline-offset: 1px }
