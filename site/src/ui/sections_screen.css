form { --gap: 0.5rem }
form .row { align-items: end; flex-wrap: nowrap }
label { flex: 0 1 26rem; min-width: 0 }
.refusal { margin: 0 }

.backlogs, .decided { --gap: 0.6rem; outline: none }
.buttons { --gap: 0.4rem; flex-wrap: nowrap; justify-content: end }
.pattern-note { margin: 0.3rem 0 }
