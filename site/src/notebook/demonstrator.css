aside { margin-top: auto; padding: 0.65rem 0.9rem; border-radius: var(--radius); background: light-dark(#fdf3d7, #3a3320) }
.listening { position: sticky; bottom: 0 }
.listening p { margin-top: 0.25rem; font: italic 1.1rem/1.3 var(--font-heading) }
