.offer { display: flex; flex-wrap: wrap; align-items: center; gap: .5rem .9rem }
.offer p { flex: 1 1 14rem; margin: 0 }
.all { justify-self: end }
