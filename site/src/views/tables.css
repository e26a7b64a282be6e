.tables { display: grid; gap: 1rem }

.controls { align-items: end }
.controls label { margin: 0 }

.key { display: grid; gap: 0.3rem; margin: 0; padding: 0; list-style: none }
.key li { margin: 0 }
