article { break-inside: avoid }
.marker { display: grid; place-items: center; width: 1.75rem; height: 1.75rem; border: 2px solid var(--input); border-radius: 50%; font-size: .875rem; font-weight: 700 }
.breach strong { color: var(--warning) }
.response { --gap: .625rem; padding-top: 1rem; border-top: 1px solid var(--border) }
.response:empty { display: none }
