.featuring { display: flex; align-items: center; justify-content: space-between; gap: 0.75rem }
p { margin: 0; font-size: 0.875rem }
button { flex: none }
