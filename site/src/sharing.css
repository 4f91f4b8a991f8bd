.sharing { display: flex; gap: 0.25rem }
textarea { width: 100%; font-size: 1rem; word-break: break-all }

@media (max-width: 720px) {
  .sharing { flex-basis: 100%; justify-content: end; order: 1 }
}
