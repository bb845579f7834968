/* The least height keeps the panels below from jumping as the words change. */
.panel.advice { grid-template-rows: auto 1fr auto; gap: 0.3rem; min-height: 10.6rem; border-color: var(--note-edge); background: var(--note) }
.advice .goal { display: flex; justify-content: space-between; padding-top: 0.35rem; border-top: 1px solid var(--note-edge); font-size: 0.83rem }
