.section-preview { --gap: 0.75rem; outline: none }
h2.address { margin: 0.2rem 0 0; font-size: 1.3rem }
p { margin: 0 }
.reach { white-space: normal }
