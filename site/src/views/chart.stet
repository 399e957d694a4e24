import ../print/picture { Picture }

pub view Chart(drawing: Picture, label: Str) {
  <svg
    class="chart"
    viewBox="0 0 {drawing.width} {drawing.height}"
    style.max-width="{drawing.width}px"
    role="group"
    aria-label={label}
  >
    for i, block in drawing.blocks key i {
      <rect
        class.bar={block.is_bar}
        x={block.x}
        y={block.y}
        width={block.width}
        height={block.height}
        fill={block.ink.color}
      />
    }
    for i, line in drawing.labels key i {
      <text
        class="chart-{line.role.name}"
        x={line.x}
        y={line.y}
        font-family={line.role.font}
        font-size={line.role.size}
        font-weight={line.role.weight}
        text-anchor={line.role.align.name}
        fill={line.role.ink.color}
      >
        {line.text}
      </text>
    }
  </svg>
}
