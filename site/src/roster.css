.quizzer { display: flex; flex: 1; align-items: center; gap: 0.5rem; min-width: 0 }
.name { flex: 1; font-weight: 500; overflow-wrap: anywhere }
form { flex: 1 }
