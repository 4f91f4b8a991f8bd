.person { transition: translate 0.4s ease-in-out }

.speech {
  position: absolute;
  margin: 0;
  padding: 0.3em 0.8em;
  border: 0.1em solid var(--ink);
  border-radius: 0.8em;
  background: white;
  color: var(--ink);
  font: italic 600 1.45cqw / 1.3 var(--font-heading);
  white-space: nowrap;
  pointer-events: none;
  animation: pop 0.15s;
}

/* This is the bubble's tail. */
.speech span {
  position: absolute;
  top: 100%;
  width: 0.6em;
  height: 0.6em;
  border: inherit;
  border-width: 0 0.1em 0.1em 0;
  background: inherit;
  transform: translate(-50%, -40%) rotate(45deg);
}

@keyframes pop { from { opacity: 0; transform: translateY(0.5em) } }

@media (max-width: 640px) {
  .speech { font-size: 2.1cqw }
}
