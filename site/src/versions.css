.earlier summary { font-size: .9rem }
.version { display: grid; gap: .3rem; margin-top: .6rem; padding-inline-start: .7rem; border-inline-start: 3px solid var(--border) }
