.shift-fields { display: grid; grid-template-columns: 1fr 10rem; gap: 1rem }
