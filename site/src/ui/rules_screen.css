.outputs { --code-max-height: 10.5rem; display: grid; grid-template-columns: minmax(0, 2fr) minmax(0, 1fr); gap: 1.25rem; align-items: start }
.export, .waiting { --gap: 0.6rem }

@media (max-width: 56rem) {
  .outputs { grid-template-columns: minmax(0, 1fr) }
}
