.help { width: min(54rem, 94vw); max-width: none }
.columns { --column-width: 14rem }
h3 { margin: 0 0 0.4rem }
ul { margin: 0 0 1rem; padding-inline-start: 1.1rem }
