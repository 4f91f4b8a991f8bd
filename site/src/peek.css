.peek { --thumb: 2.1rem; position: relative; height: 2.4rem; overflow: hidden; background: #5f4630; color: #fdf3dc }

/* The real slider is invisible. It overhangs by half a thumb, so that its values line up with the street. */
input {
  position: absolute;
  inset: 0 calc(var(--thumb) / -2);
  width: calc(100% + var(--thumb));
  max-width: none;
  height: 100%;
  margin: 0;
  opacity: 0;
  appearance: none;
  cursor: ew-resize;
}

input::-webkit-slider-thumb { width: var(--thumb); height: var(--thumb); appearance: none }
input::-moz-range-thumb { width: var(--thumb); height: var(--thumb); border: 0 }

.thumb {
  position: absolute;
  top: 0.15rem;
  display: grid;
  place-items: center;
  width: var(--thumb);
  height: var(--thumb);
  border-radius: 50%;
  background: #ffd95e;
  color: var(--ink);
  translate: -50% 0;
  pointer-events: none;
}

input:focus-visible + .thumb { outline: 3px solid white }
.resting .thumb { opacity: 0.35 }

.caption { position: absolute; margin: 0 1.6rem; font-size: 0.85rem; line-height: 2.4rem; white-space: nowrap; pointer-events: none }
.sight-line { stroke: #ffd95e; stroke-width: 3; stroke-linecap: round }

@media (max-width: 640px) {
  .peek { height: 3.8rem }
  input { height: 2.4rem }
  .caption { inset: auto 0 0.15rem !important; margin: 0; font-size: 0.75rem; line-height: 1.3rem; text-align: center }
}
