.file { width: 100%; min-height: 3rem; font-size: 1rem }
.filed { display: grid; justify-items: center; gap: 0.75rem; padding-block: 2.5rem; text-align: center }
.switch { width: 100%; text-align: center }
.filed > * { margin: 0 }
