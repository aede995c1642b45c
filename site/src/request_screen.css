.verdicts { display: grid; grid-template-columns: 1fr 1fr; gap: .75rem; padding: 0; border: 0 }
.verdicts label { padding: .75rem 1rem; border: 1px solid var(--input); border-radius: var(--radius); cursor: pointer }
.verdicts label:has(:checked) { border-color: var(--ring); background: var(--selected) }
details { border: 0 }
