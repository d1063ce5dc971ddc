.exporting { display: grid; grid-template-columns: 17rem minmax(0, 1fr); gap: 1rem; align-items: start }
.versions { display: grid; grid-template-columns: repeat(4, minmax(0, 1fr)); gap: 0.75rem }
.version { align-content: start }
.left-out :global(svg) { opacity: 0.25; filter: grayscale(1) }
.download { display: grid; gap: 0.3rem; margin-top: 0.4rem }
#contents { font-weight: 600 }

@media (max-width: 64rem) {
  .versions { grid-template-columns: repeat(2, minmax(0, 1fr)) }
}

@media (max-width: 46rem) {
  .exporting { grid-template-columns: minmax(0, 1fr) }
}
