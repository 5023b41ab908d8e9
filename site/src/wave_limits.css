.limit { display: grid; grid-template-columns: 1fr 4.5rem; align-items: center; gap: 0 0.75rem; }
.limit label { font-size: 0.8rem; font-weight: 600; }
.limit input:not([type="range"]) { grid-area: 1 / 2 / span 2; min-width: 0; text-align: end; }
.limit input[type="range"] { width: 100%; height: 1.25rem; min-height: 0; margin: 0; }
.limit input:invalid { border-color: var(--destructive); outline-color: var(--destructive); }
