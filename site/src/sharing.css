.sharing { display: flex; gap: 0.25rem }

@media (max-width: 720px) {
  .sharing { flex-basis: 100%; justify-content: end; order: 1 }
}
