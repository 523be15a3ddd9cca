.off { display: grid; grid-template-columns: minmax(0, 1fr) auto; align-items: end; gap: 0.5rem }
.off input { width: 100% }

.cover { display: grid; grid-template-columns: 1fr 1fr }
