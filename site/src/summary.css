.summary { display: flex; flex: 1; flex-wrap: wrap; gap: 0 1.25rem; margin: 0; padding: 0; list-style: none }
li { --tone: #93a1b0; display: flex; gap: 0.4rem; align-items: center; margin: 0; font-weight: 600 }
li::before { content: ""; width: 0.55rem; height: 0.55rem; border-radius: 50%; background: var(--tone) }
.placed { --tone: var(--narration) }
.lacking { --tone: var(--lacking) }
.frozen { --tone: var(--freeze) }
