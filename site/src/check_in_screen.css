.file { width: 100%; height: auto; min-height: 3rem; padding-block: 0.5rem; font-size: 1rem; white-space: normal }
.file, .switch { overflow-wrap: anywhere }
.filed { display: grid; justify-items: center; gap: 0.75rem; padding-block: 2.5rem; text-align: center }
.switch { width: 100%; text-align: center }
.filed > * { margin: 0 }
