svg {
  display: block;
  width: 100%;
  border-radius: 0.5rem;
  background: repeating-linear-gradient(90deg, var(--grass) 0 10%, var(--grass-light) 10% 20%);
}

.chalk { fill: none; stroke: #ffffff38; stroke-width: 2 }

path { fill: none; stroke: #ffffff70; stroke-linecap: round; cursor: pointer }
path.too-alike { stroke: #fbd25f }
path.siblings { stroke: #ff9478a0 }
path.siblings.too-alike { stroke: #ff8264 }
path:hover, path.chosen { filter: drop-shadow(0 0 1px white) drop-shadow(0 0 3px white) }

.marker circle { fill: white; stroke: var(--grass); stroke-width: 2 }
.marker.blank circle { fill: var(--grass); stroke: white; stroke-width: 1.5; stroke-dasharray: 3 2.6 }
.marker text { fill: #dcefe3; font-size: 15px; dominant-baseline: central }
.marker.chosen text { fill: white; font-size: 17px; font-weight: 700 }
