.strip {
  display: block;
  width: 100%;
  height: 100%;
  background: var(--off);
  shape-rendering: crispEdges;
}

rect { fill: var(--color) }
