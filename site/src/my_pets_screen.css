.pet-cards { display: grid; gap: 1rem; grid-template-columns: repeat(auto-fill, minmax(min(22rem, 100%), 1fr)) }
.pet-card { display: flex; flex-direction: column }
.pet-card .badge { flex: none; margin-inline-start: auto }
.pet-card footer { margin-top: auto }
