.miscount { font: italic 1rem/1.3 var(--serif) }
.row { margin-top: 0.3rem }
