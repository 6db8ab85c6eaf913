.name-box { display: grid; grid-template-columns: minmax(0, 1fr) auto; gap: 0.6rem; align-items: end }
input, button { min-height: 44px }
.alert { overflow-wrap: anywhere }
