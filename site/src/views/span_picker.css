/* The slider's thumbs point with their inner edges, so it overhangs the strip by a thumb each side. */
.timeline { --track-names: 5.5rem; padding-right: 16px }
.slider { margin-inline: calc(var(--track-names) - 16px) -16px }

.eras { grid-template-columns: repeat(6, 1fr) }
.years { display: flex; grid-column: span 2; align-items: center; gap: 0.375rem; font-size: 0.8125rem }
select { flex: 1; min-width: 0; height: 100%; padding-left: 0.5rem; background-color: var(--card); font-weight: 600 }
.beyond { color: var(--muted-foreground); font-weight: 400 }
.refused select { border: 1px dashed var(--primary); color: var(--primary-text) }

@container (width < 32rem) {
  .eras { grid-template-columns: repeat(4, 1fr) }
}
