.alert { display: flex; flex-flow: row wrap; align-items: center; justify-content: space-between; gap: 0.5rem 1rem; margin: 0 }
p { flex: 1 1 20rem; margin: 0; overflow-wrap: anywhere }
