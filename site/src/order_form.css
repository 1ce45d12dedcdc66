.row { --gap: 1rem 2rem; align-items: end }
label { width: 9rem }
output { display: grid; gap: 0.25rem }
output span { font-weight: 500 }
.year { font-size: 1.9rem; line-height: 2.3rem }
