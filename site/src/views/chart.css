/* The chart is a proof for the printer, so it stays on white paper in dark mode too. */
.chart {
  display: block;
  width: 100%;
  margin-inline: auto;
  background: #fff;
  box-shadow: 0 1px 2px rgb(40 25 10 / 0.15), 0 10px 30px rgb(40 25 10 / 0.14);
}
