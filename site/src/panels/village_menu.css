p { margin: 0; padding: 6px 8px 4px; color: var(--muted-foreground); font-size: .85em }
