p { margin: 0 }
select { width: 100%; min-width: 0 }
.link-row { display: flex; gap: 0.5rem }
.link-row input { flex: 1; min-width: 0 }
.perch { grid-area: auto; grid-template-rows: minmax(15rem, auto); overflow-x: clip }
.look, .look + button, .perch + button { justify-self: center }
