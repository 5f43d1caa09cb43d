h3 { font-size: 1rem }
h4 { margin: 0; font-size: 0.93rem }

.lists { display: grid; grid-template-columns: repeat(auto-fit, minmax(min(100%, 16rem), 1fr)); gap: 1rem 1.5rem; align-items: start }
.senders { display: grid; grid-template-columns: minmax(0, 1fr); gap: 0.5rem }
form { display: flex; flex-direction: row; gap: 0.4rem; max-width: none }
input { flex: 1; min-width: 0 }

ul { display: grid; gap: 0.25rem; margin: 0; padding: 0; list-style: none }
ul:empty { display: none }
li { display: flex; gap: 0.5rem; align-items: center; justify-content: space-between; margin: 0; padding-left: 0.75rem; border: 1px solid var(--border); border-radius: var(--radius); overflow-wrap: anywhere }
