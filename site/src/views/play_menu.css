.choices { display: grid; gap: 0.1rem }
.choices :global(button) { justify-content: start }
.kept { height: auto; padding-block: 0.3rem; white-space: normal; overflow-wrap: anywhere; text-align: start }
