.form { width: 640px; max-width: calc(100vw - 24px) }
form { max-width: none }
.roomy { width: 900px }
