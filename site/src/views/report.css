footer { margin-top: 1.5rem }
footer .alert { flex-basis: 100%; margin: 0 }
