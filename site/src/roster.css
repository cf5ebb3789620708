.roster { display: grid; gap: .6rem; margin: 0; padding: 0; list-style: none }
.roster li { display: flex; gap: .6rem; align-items: center }
.name { flex: 1; min-width: 0; overflow-wrap: anywhere }
.tokens { display: flex; gap: .3rem }
.token { display: grid; place-items: center; width: 1.7rem; height: 1.7rem; font-size: .8rem; border-radius: 50%; background: var(--pause); color: var(--card) }
.token.spent { border: 1px dashed var(--input); background: none; color: transparent }
