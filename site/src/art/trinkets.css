@media (max-width: 640px) {
  .wish { transform-origin: 9px -86px; scale: 1.6 }
}
