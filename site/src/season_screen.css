.marks { display: inline-flex; flex-wrap: wrap; gap: 0.2rem; vertical-align: middle }
select { width: auto }
.columns { --side-width: 15.875rem }
