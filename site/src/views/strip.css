.strip { position: relative; display: grid; gap: 3px; padding-top: 4px; font-size: 0.6875rem; line-height: 1 }
.track { display: grid; grid-template-columns: var(--track-names) minmax(0, 1fr); align-items: center }
.track-name { color: var(--muted-foreground); white-space: nowrap }
.needed .track-name { color: var(--foreground); font-weight: 700 }
.cells { display: flex; height: 12px }

.cell {
  flex: 1;
  background: color-mix(in srgb, var(--foreground) 22%, transparent);
  box-shadow: inset -1px 0 var(--background);
}

.needed .cell { background: color-mix(in srgb, var(--primary) 32%, transparent) }
.needed .counted { background: var(--primary) }

.torn { clip-path: polygon(0 35%, 100% 65%, 100% 100%, 0 100%); cursor: help }

.gap {
  display: flex;
  align-items: center;
  padding-left: 2px;
  overflow: hidden;
  background: var(--hatching);
  color: var(--muted-foreground);
  font-size: 0.625rem;
  white-space: nowrap;
  cursor: help;
}

.gap-fire, .gap-strike { justify-content: center; padding: 0; color: var(--foreground) }

.frames { position: absolute; inset: 0 0 1rem var(--track-names); pointer-events: none }
.chosen, .refused { position: absolute; inset-block: 0; border-radius: 2px }
.chosen { outline: 1.5px solid var(--foreground) }
.refused { outline: 2px dashed var(--primary); outline-offset: 1px }

.axis { position: relative; height: 1rem; margin-left: var(--track-names); color: var(--muted-foreground) }
.axis span { position: absolute; bottom: 0; translate: -50% }
