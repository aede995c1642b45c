.length { display: grid; grid-template-columns: 1fr 1fr; gap: 0 .5rem; min-width: 0; padding: 0; border: 0 }
legend { margin-bottom: .375rem; padding: 0; font-size: inherit; font-weight: 500 }
.input { display: flex }
input { width: 100%; min-width: 0 }
