.neighbors { display: grid; gap: .5rem; margin: -.375rem 0 0; padding: 0; list-style: none }
.neighbors li { display: flex; align-items: center; gap: .625rem; margin: 0 }
.neighbors p { margin: 0 }
progress { width: 100%; height: .5rem }
progress::-webkit-progress-bar, progress::-webkit-progress-value { height: 100% }
progress::-moz-progress-bar { height: 100% }
