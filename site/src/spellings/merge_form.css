.fields { display: grid; grid-template-columns: repeat(2, minmax(0, 1fr)) auto; gap: 0.6rem; align-items: end }
select { width: 100%; min-width: 0 }
