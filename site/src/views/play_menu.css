.choices { display: grid; gap: 0.1rem }
.choices :global(button) { justify-content: start }
