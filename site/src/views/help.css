.help { width: 48rem; max-width: calc(100vw - 24px) }
header { display: flex; align-items: center; justify-content: space-between }
.columns { --gap: 32px; --column-width: 17rem }
ul { display: grid; align-content: start; gap: 14px; margin: 0; padding: 0; list-style: none }
b { color: var(--amber) }
