select { width: auto }
.step { display: flex; align-items: center; gap: 0.5rem }
.carried, .steady { margin: 0 }
.carried span { white-space: nowrap }
