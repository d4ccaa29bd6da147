.scrubber { position: sticky; bottom: 0; padding-block: 4px 12px; background: var(--night) }

/* The middle of the thumb stops 36px from each side, as the axis does. */
input {
  appearance: none;
  display: block;
  width: calc(100% - 48px);
  height: 28px;
  margin: 0 24px;
  background: linear-gradient(90deg, var(--copper), #8a563c 45%, var(--verdigris)) center / calc(100% - 24px) 5px no-repeat;
  cursor: ew-resize;
}

input::-webkit-slider-thumb {
  appearance: none;
  box-sizing: border-box;
  width: 24px;
  height: 24px;
  border: 4px solid var(--night);
  border-radius: 50%;
  background: var(--lamp);
  box-shadow: 0 0 0 2px var(--lamp);
}

input::-moz-range-thumb {
  box-sizing: border-box;
  width: 24px;
  height: 24px;
  border: 4px solid var(--night);
  border-radius: 50%;
  background: var(--lamp);
  box-shadow: 0 0 0 2px var(--lamp);
}

.ticks { position: relative; height: 18px; color: #a9b7cb; font-size: 12px }
.ticks span { position: absolute; top: 2px; translate: -50% }
