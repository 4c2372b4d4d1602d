.columns { --column-width: 24rem; --gap: 1rem }
.heat-map { width: 100%; table-layout: fixed; border-collapse: separate; border-spacing: 3px }
.heat-map caption { padding: 0; font-weight: 600; text-align: start; color: var(--foreground); caption-side: top }
.heat-map :is(th, td) { padding: 0; border: 0; text-align: center; vertical-align: middle; white-space: normal }
.heat-map thead th { height: 2.25rem; font-size: 0.75rem; line-height: 1.1 }
.heat-map thead td { width: 5.25rem }
.heat-map tbody th { text-align: start; overflow-wrap: anywhere }
.heat-map tbody th small { display: block; font-weight: 400; color: var(--muted-foreground) }
.heat-map tbody td { height: 2.75rem; border-radius: 0.375rem; font-weight: 600 }

.heat-0 { color: var(--muted-foreground); background: var(--muted) }
.heat-1 { background: light-dark(#fde8e5, #3a211e) }
.heat-2 { background: light-dark(#f9c3bb, #5f2922) }
.heat-3 { background: light-dark(#ee8b7e, #8c3026) }
.heat-4 { color: #fff; background: light-dark(#b92d22, #c23a2d) }
