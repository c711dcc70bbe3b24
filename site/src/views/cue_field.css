.cues { display: grid; gap: 0.15rem }
label { gap: 0.15rem; font-size: 0.78rem }

/* The highlight shows what Enter would take, so there's none while it would take nobody. */
.means-nobody :global([role="option"][aria-selected="true"]:not(:hover)) { background: none; outline: none }
