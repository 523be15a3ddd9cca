.picker { display: grid; gap: 0.375rem }
.heading { display: flex; align-items: baseline; justify-content: space-between; gap: 0.5rem }
