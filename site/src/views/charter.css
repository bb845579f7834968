.charter { width: 32rem; text-align: center; border: 3px double #d9a62e }
.charter > button { justify-self: center; margin-inline: auto }
.medals { display: flex; justify-content: center; gap: 0.3rem }
.medals span { display: grid; flex: 0 1 2.5rem; place-items: center; aspect-ratio: 1; border-radius: 50%; background: #f2c14e; color: #4a3410 }
.medals :global(svg) { width: 1.3rem; height: 1.3rem }

@media (prefers-reduced-motion: no-preference) {
  .medals span { animation: cheer 0.6s 3 ease-in-out }
}

@keyframes cheer { 50% { transform: translateY(-0.5rem) } }
