.total { display: flex; justify-content: space-between; margin: 0; padding: 0.5rem 0.75rem 0; border-top: 2px solid var(--foreground); font-weight: 700; font-variant-numeric: tabular-nums }
progress { width: 100%; min-width: 8rem }
