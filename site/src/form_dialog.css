.form { width: 640px; max-width: calc(100vw - 24px) }
form { max-width: none }
h2 { font: 700 22px/1.2 var(--font-heading) }
